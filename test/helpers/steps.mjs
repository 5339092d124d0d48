// What an examiner does in a tab, and the answers that she has already kept.

// Each of these returns how many milliseconds the page took to draw the result.
export const click = (tab, selector) => tab.run(act, { selector });
export const press = (tab, label) => tab.run(act, { selector: "button", label });
export const type = (tab, selector, text) => tab.run(act, { selector, text });

// Runs in the page. Of the buttons with a label, it takes the last, which is the one on top.
async function act({ selector, label, text }) {
  const drawn = () => new Promise((done) => requestAnimationFrame(() => setTimeout(done)));
  const hasLabel = (button) => (button.ariaLabel ?? button.textContent.trim()) === label;
  const elements = [...document.querySelectorAll(selector)];
  const element = label ? elements.findLast(hasLabel) : elements[0];
  if (!element) throw new Error(`there's no ${label ?? selector}`);
  element.focus();
  await drawn();

  const start = performance.now();
  if (text) document.execCommand("insertText", false, text);
  else element.click();
  await drawn();
  return performance.now() - start;
}

// Leaves nothing in storage but these answers, numbered from 9001, for the next visit to find.
export function storeAnswers(tab, answers) {
  return tab.run((texts) => {
    localStorage.clear();
    sessionStorage.clear();
    texts.forEach((text, at) => (localStorage[`borderline/answer/${9001 + at}`] = text));
  }, answers.map((answer) => JSON.stringify(answer)));
}

// An answer to Q1 that's given every point in spite of a wrong unit, and so is out of step.
export function outOfStep(words, reason) {
  const ruling = { is_given: true, reason, slip: "wrong_unit" };
  return { question: 1, words, rulings: Array(4).fill(ruling) };
}
