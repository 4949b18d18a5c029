// Plays the game from inside the page. chromium.py runs this before each page's own script.
let next_frame = () => new Promise(requestAnimationFrame);

window.frames_pass = async count => { while (count--) await next_frame(); };

// From now on the street only moves when it's played, by a tenth of a second for each frame.
window.take_over_frames = () => {
  let now = 0;
  const waiting = [];
  window.requestAnimationFrame = callback => waiting.push(callback);
  next_frame = async () => {
    now += 100;
    for (const callback of waiting.splice(0)) callback(now);
    await new Promise(done => setTimeout(done));
  };
};

window.play_until = async (words, goes_on_gold) => {
  for (let frames = 0; !document.querySelector("main").innerText.includes(words); frames++) {
    if (frames > 6000) throw Error(`the page never said ${words}`);
    if (goes_on_gold) document.querySelector(".go.ready")?.click();
    await next_frame();
  }
};

// The page redraws in microtasks, so waiting on those alone lets no frame pass between clicks.
window.click_in_one_frame = async selectors => {
  for (const selector of selectors) {
    for (let turns = 0; !document.querySelector(selector); turns++) {
      if (turns > 1000) throw Error(`the page never drew ${selector}`);
      await null;
    }
    document.querySelector(selector).click();
  }
};
