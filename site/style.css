@import "stet/look";

@palette { color: #2b4596; gray: warm }

:root {
  --font-size: .8125rem;
  --spacing: 3.5px;
  --radius: 6px;
  --font-heading: Charter, "Iowan Old Style", Cambria, "Liberation Serif", serif;
  --font-script: var(--font-heading);

  --desk: light-dark(#f5f2ea, #17171a);
  --paper: light-dark(#fffefb, #202024);
  --faint: light-dark(#c4bfb3, #56565e);
  --chosen: light-dark(#e3e9fa, #2c3556);

  /* The candidate writes in blue, and the senior team marks in green and red. */
  --ink: light-dark(#1f3480, #b9c9fb);
  --given: light-dark(#1c7048, #6fd0a0);
  --withheld: light-dark(#ab2a22, #ffa098);
  --withheld-wash: light-dark(#fbe9e5, #452827);

  /* What's the examiner's own is purple, and a warning that it's out of step is orange. */
  --mine: light-dark(#7a3ba6, #d3aef2);
  --out-of-step: light-dark(#a34b00, #ffb866);

  /* Each side of the open answer has its own highlighter. */
  --highlight-below: light-dark(#dcecff, #213a57);
  --highlight-above: light-dark(#fff1a8, #4a4015);
  --ruled-line: light-dark(#e3e9f3, #2e3140);
  --margin-line: light-dark(#f0c4c0, #553436);
}

body { background: var(--desk) }

.decides-below { background: var(--highlight-below) }
.decides-above { background: var(--highlight-above) }
.decides-below.decides-above {
  background: linear-gradient(90deg, var(--highlight-below) 35%, var(--highlight-above) 65%);
}
