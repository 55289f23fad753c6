// This runs inside the page.
export function installHelpers() {
  window.nextFrame = () => new Promise(requestAnimationFrame);
  window.waitFor = async selector => {
    while (!document.querySelector(selector)) await nextFrame();
    return document.querySelector(selector);
  };

  window.texts = selector => [...document.querySelectorAll(selector)].map(it => it.textContent.trim());
  window.press = async label => {
    const find = () =>
      [...document.querySelectorAll("button:enabled")].find(it => it.textContent.trim() === label);
    while (!find()) await nextFrame();
    find().click();
    await nextFrame();
  };
}
