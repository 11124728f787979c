// This runs in the built page, before the page's own script. It gives the page an offline audio
// context, presses two pads, and sends back what came out.
const rate = 22050;
const context = new OfflineAudioContext(1, rate * 9, rate);
const renderOn = context.resume.bind(context);
context.resume = async () => {};
window.AudioContext = function () { return context; };

const sleep = ms => new Promise(done => setTimeout(done, ms));

function sendKey(type, code) {
  document.querySelector("main").dispatchEvent(new KeyboardEvent(type, { code, bubbles: true }));
}

async function until(condition) {
  do await sleep(50); while (!condition());
}

function at(seconds, act) {
  context.suspend(seconds).then(act).then(renderOn);
}

until(() => document.querySelector(".pad")).then(async () => {
  at(0, () => sendKey("keydown", "KeyQ"));
  at(2, () => sendKey("keydown", "KeyR"));
  at(4, () => {
    sendKey("keyup", "KeyR");
    return until(() => !document.querySelector(".lit"));
  });
  const sound = await context.startRendering();
  await fetch("/heard", { method: "POST", body: sound.getChannelData(0) });
});
