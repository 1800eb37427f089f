// Runs in the page, after pixels.js, and finds all that may tell the player something.
const nameOf = element => [element.localName, ...element.classList].join(".");
const placeOf = element => `${nameOf(element)} in ${nameOf(element.parentElement)}`;

// An element may be behind a dialog, or scrolled out of its row.
const inSight = selector =>
  all(selector).filter(element => {
    const box = element.getBoundingClientRect();
    return box.height > 2 && document.elementsFromPoint(box.x + box.width / 2, box.y + box.height / 2).includes(element);
  });

// A mark is a run of words, or an empty element such as an arrow or a pip.
window.findMarks = () => {
  const words = inSight("body *").flatMap(element =>
    [...element.childNodes].filter(it => it instanceof Text && it.data.trim()).map(text => {
      const range = new Range();
      range.selectNode(text);
      return { name: `the text of ${placeOf(element)}`, read: () => contrastIn(range.getBoundingClientRect()) };
    }));
  const shapes = inSight(":is(span, div):empty").map(element =>
    ({ name: placeOf(element), read: () => contrastIn(element.getBoundingClientRect(), 1) }));
  const marks = [...words, ...shapes];
  window.readMarks = () => marks.map(it => it.read());
  return marks.map(it => it.name);
};

// Each swatch's name, the color that it's given, and the color that it has on the screen.
window.readColors = () =>
  inSight("[style*=background], .drop").map(it =>
    [placeOf(it), getComputedStyle(it).backgroundColor, `rgb(${colorOf(it).slice(0, 3).join(", ")})`]);

// A state is a class or a control's setting that changes how an element looks, and not its size.
window.findStates = ornaments => {
  const found = new Map();
  for (const element of inSight("body *")) {
    const add = (what, flip, host = element) => {
      const name = `${what} on ${placeOf(element)}`;
      if (!found.has(name) && keepsLayout(host, flip)) found.set(name, { flip, host });
    };
    for (const name of [...element.classList].filter(it => !ornaments.includes(it))) {
      const original = element.getAttribute("class");
      add(`.${name}`, () => element.classList.contains(name) ? element.classList.remove(name) : element.setAttribute("class", original));
    }
    for (const name of ["ariaPressed", "ariaSelected"].filter(it => element[it] == "true")) {
      add(name, () => (element[name] = element[name] != "true"));
    }
    for (const name of ["checked", "disabled"].filter(it => element[it] === true)) {
      add(name, () => (element[name] = !element[name]), element.closest("label") ?? element);
    }
  }
  window.states = [...found.values()];
  return [...found.keys()];
};

function keepsLayout(element, flip) {
  const layout = () => JSON.stringify([element, ...element.children].map(it => it.getBoundingClientRect()));
  const before = layout();
  flip();
  const after = layout();
  flip();
  return before == after;
}

window.clipOf = state => {
  const { x, y, width, height } = states[state].host.getBoundingClientRect();
  return { x: x + scrollX, y: y + scrollY, width, height, scale: 1 };
};
