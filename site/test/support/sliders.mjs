// These run in the page, as in `page.run(setSlider, selector, 20)`.

// A selector for each one.
export function everySlider() {
  return [...document.querySelectorAll("input[type=range]")].map((input) => `#${input.closest("section").id} [aria-label='${input.ariaLabel}']`);
}

// The page hears of it as it would from a reader, and has been drawn again when this returns.
export async function setSlider(selector, value) {
  const input = document.querySelector(selector);
  if (input.value === String(value)) return;
  input.value = value;
  input.dispatchEvent(new Event("input", { bubbles: true }));
  await new Promise(requestAnimationFrame);
}
