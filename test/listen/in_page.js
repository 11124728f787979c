// This runs in the built page, before the page's own script. It gives the page an offline audio
// context, performs `piece`, which record.mjs defines, and sends back what came out.
const context = new OfflineAudioContext(piece.channels, piece.rate * piece.seconds, piece.rate);
const renderOn = context.resume.bind(context);
context.resume = async () => {};
window.AudioContext = function () { return context; };

// The first two channels are what the player hears.
const channels = new ChannelMergerNode(context, { numberOfInputs: piece.channels });
channels.connect(context.destination);
const speakers = new ChannelSplitterNode(context, { numberOfOutputs: 2 });
for (const side of [0, 1]) speakers.connect(channels, side, side);

// Like real speakers, and unlike a splitter, this sends a sound with one channel to both sides.
const destination = new GainNode(context, { channelCount: 2, channelCountMode: "explicit" });
destination.connect(speakers);
Object.defineProperty(context, "destination", { value: destination });

// In the mix, one voice's overtone can pass for another's note. So each singer also gets a channel
// of its own, from its panner. The page makes them from the bass up.
let nextChannel = 2;
window.StereoPannerNode = class extends StereoPannerNode {
  constructor(...args) {
    super(...args);
    this.connect(channels, 0, nextChannel++);
  }
};

const find = selector => document.querySelector(selector);
const notesShown = () => [...document.querySelectorAll(".knob")].map(it => it.ariaValueNow).join();
const sleep = ms => new Promise(done => setTimeout(done, ms));

async function until(condition) {
  do await sleep(10); while (!condition());
}

function sendKey(type, code) {
  find("main").dispatchEvent(new KeyboardEvent(type, { code, bubbles: true }));
}

// The page's timers keep real time, and the sound doesn't. So a key stays down until the next one
// is pressed, and the sound waits at the last release until the page has let the chord go.
let heldKey;
const moves = {
  press(letter) {
    if (heldKey) sendKey("keyup", heldKey);
    heldKey = `Key${letter}`;
    sendKey("keydown", heldKey);
    return until(() => find(".lit"));
  },
  release() {
    sendKey("keyup", heldKey);
    return until(() => !find(".lit"));
  },
  async pin(voice) {
    const button = find(`[aria-label="Pin the ${voice}"]`);
    await until(() => !button.disabled);
    button.click();
  },
  // This hears just the first click, since the tapping is over before the second.
  async click() {
    find(".tap-rhythm").click();
    await until(() => find(".tapper"));
    find(".tapper > :last-child").click();
  },
  open(code) {
    const before = notesShown();
    location.hash = code;
    return until(() => notesShown() !== before);
  },
};

until(() => find(".pad")).then(async () => {
  for (const [seconds, events] of Map.groupBy(piece.events, ([seconds]) => seconds)) {
    context.suspend(seconds).then(async () => {
      for (const [, move, what] of events) await moves[move](what);
      await renderOn();
    });
  }
  const sound = await context.startRendering();
  const parts = Array.from({ length: piece.channels }, (_, at) => sound.getChannelData(at));
  await fetch("/heard", { method: "POST", body: new Blob(parts) });
});
