// Opens the built page in Chromium, and works it by the browser's own input, in real time.
import { withChromium } from "../chromium/launch.mjs";

// Gives a function that sends a command of the DevTools protocol, and waits for its answer.
function connect(chromium) {
  const waiting = [];
  let unread = "";
  chromium.stdio[4].setEncoding("utf8").on("data", text => {
    const messages = (unread + text).split("\0");
    unread = messages.pop();
    for (const message of messages.map(message => JSON.parse(message))) {
      waiting[message.id]?.(message);
    }
  });
  return async (method, params, sessionId) => {
    const { result, error } = await new Promise(resolve => {
      const id = waiting.push(resolve) - 1;
      chromium.stdio[3].write(`${JSON.stringify({ id, method, params, sessionId })}\0`);
    });
    if (error) throw new Error(`${method}: ${error.message}`);
    return result;
  };
}

async function open(command, address, { width, height, isTouch }) {
  const { targetId } = await command("Target.createTarget", { url: "about:blank" });
  const { sessionId } = await command("Target.attachToTarget", { targetId, flatten: true });
  const send = (method, params) => command(method, params, sessionId);

  async function run(code, ...values) {
    const { result, exceptionDetails } = await send("Runtime.evaluate", {
      expression: `(${code})(...${JSON.stringify(values)})`,
      awaitPromise: true,
      returnByValue: true,
      userGesture: true,
    });
    if (exceptionDetails) throw new Error(result.description);
    return result.value;
  }

  async function until(code, ...values) {
    const deadline = Date.now() + 60_000;
    while (!(await run(code, ...values))) {
      if (Date.now() > deadline) throw new Error(`this never came true: ${code}`);
      await new Promise(resolve => setTimeout(resolve, 5));
    }
  }

  function point(touchType, mouseType, place) {
    const touchPoints = touchType === "touchEnd" ? [] : [place];
    const mouse = { type: mouseType, ...place, button: "left", clickCount: 1 };
    return isTouch
      ? send("Input.dispatchTouchEvent", { type: touchType, touchPoints })
      : send("Input.dispatchMouseEvent", mouse);
  }

  const screen = { width, height, deviceScaleFactor: 1, mobile: isTouch };
  await send("Emulation.setDeviceMetricsOverride", screen);
  await send("Emulation.setTouchEmulationEnabled", { enabled: isTouch });
  await send("Page.navigate", { url: address });
  await until(() => document.querySelector(".pad") !== null);
  return {
    send,
    run,
    until,
    down: place => point("touchStart", "mousePressed", place),
    move: place => point("touchMove", "mouseMoved", place),
    up: place => point("touchEnd", "mouseReleased", place),
    click: label =>
      run(label => {
        const isIt = button => (button.ariaLabel ?? button.textContent).trim() === label;
        [...document.querySelectorAll("button")].find(isIt).click();
      }, label),
  };
}

export function withTab(device, use) {
  const args = () => ["--mute-audio", "--remote-debugging-pipe"];
  return withChromium({ args }, async ({ chromium, address }) =>
    use(await open(connect(chromium), address, device)));
}
