// Runs in the page, and measures what a screenshot shows of its elements.
window.all = selector => [...document.querySelectorAll(selector)];

window.load = async png => {
  const picture = await createImageBitmap(new Blob([Uint8Array.from(atob(png), it => it.charCodeAt())]));
  window.screenPen = new OffscreenCanvas(picture.width, picture.height).getContext("2d", { willReadFrequently: true });
  screenPen.drawImage(picture, 0, 0);
};

const linear = level => (level <= 10 ? level / 3294.6 : ((level / 255 + 0.055) / 1.055) ** 2.4);

// The contrast between the lightest and darkest pixels in a box, as WCAG works it out.
window.contrastIn = (box, margin = 0) => {
  const { data } = screenPen.getImageData(box.x - margin, box.y - margin, box.width + 2 * margin, box.height + 2 * margin);
  let [darkest, lightest] = [1, 0];
  for (let i = 0; i < data.length; i += 4) {
    const light = 0.2126 * linear(data[i]) + 0.7152 * linear(data[i + 1]) + 0.0722 * linear(data[i + 2]);
    [darkest, lightest] = [Math.min(darkest, light), Math.max(lightest, light)];
  }
  return (lightest + 0.05) / (darkest + 0.05);
};

window.contrastOf = element => contrastIn(element.getBoundingClientRect());

// This is near the top, which is clear of a letter in the middle.
window.colorOf = element => {
  const box = element.getBoundingClientRect();
  return [...screenPen.getImageData(box.x + box.width / 2, box.y + 2, 1, 1).data];
};

window.borderOf = element => {
  const style = getComputedStyle(element);
  return style.borderTopStyle == "none" ? "none" : style.borderTop;
};

document.adoptedStyleSheets = [new CSSStyleSheet()];
document.adoptedStyleSheets[0].replaceSync("* { transition: none !important; caret-color: transparent !important }");
