<svg xmlns="http://www.w3.org/2000/svg" viewBox="0 0 32 32">
  <path d="M16 1q12 2 12 12q0 8-12 18Q4 21 4 13Q4 3 16 1z" fill="#e9a813" stroke="#231c2b" stroke-width="1.5"/>
  <path d="M17 6a7 7 0 1 0 6 10a6 6 0 0 1-6-10z" fill="#237d12"/>
</svg>
