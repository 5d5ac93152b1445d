// Opens the built site in Chromium. A page test's clock is simulated, so it can't time the page.
import { spawn } from "node:child_process";
import fs from "node:fs";
import http from "node:http";
import os from "node:os";
import path from "node:path";

const types = { ".html": "text/html", ".js": "text/javascript", ".css": "text/css" };

function serve(site) {
  const server = http.createServer((request, response) => {
    const file = path.join(site, request.url === "/" ? "index.html" : request.url);
    fs.readFile(file, (error, body) => {
      response.writeHead(error ? 404 : 200, { "content-type": types[path.extname(file)] ?? "text/plain" });
      response.end(body);
    });
  });
  return new Promise(resolve => server.listen(0, "127.0.0.1", () => resolve(server)));
}

// Returns a function that sends a DevTools command, and gives its result.
function connect(chromium) {
  const waiting = new Map();
  let unread = "";
  chromium.stdio[4].setEncoding("utf8").on("data", text => {
    const messages = (unread + text).split("\0");
    unread = messages.pop();
    for (const message of messages.map(JSON.parse)) waiting.get(message.id)?.(message);
  });
  return (method, params, sessionId) => new Promise((resolve, reject) => {
    const id = waiting.size + 1;
    waiting.set(id, ({ result, error }) => error ? reject(Error(error.message)) : resolve(result));
    chromium.stdio[3].write(JSON.stringify({ id, method, params, sessionId }) + "\0");
  });
}

async function newTab(command, address) {
  const { targetId } = await command("Target.createTarget", { url: address });
  const { sessionId } = await command("Target.attachToTarget", { targetId, flatten: true });
  const send = (method, params) => command(method, params, sessionId);
  await send("Performance.enable", { timeDomain: "threadTicks" });

  // Runs a function in the page, and then lets the page draw.
  async function run(code, ...values) {
    const expression = `new Promise(resolve => {
      const result = (${code})(...${JSON.stringify(values)});
      requestAnimationFrame(() => setTimeout(() => resolve(result)));
    })`;
    const reply = await send("Runtime.evaluate", { expression, awaitPromise: true, returnByValue: true });
    if (reply.exceptionDetails) throw Error(reply.exceptionDetails.exception.description);
    return reply.result.value;
  }

  async function loaded() {
    const isDrawn = () => !window.isLeaving && document.querySelector("main") !== null;
    while (!await run(isDrawn).catch(() => false));
  }

  async function busySeconds() {
    const { metrics } = await send("Performance.getMetrics");
    return metrics.find(metric => metric.name === "TaskDuration").value;
  }

  await loaded();
  return {
    async open(design) {
      await run(text => {
        localStorage.setItem("design", text);
        window.isLeaving = true;
      }, JSON.stringify(design));
      await send("Page.reload");
      await loaded();
    },
    texts: selector => run(all => [...document.querySelectorAll(all)].map(it => it.textContent), selector),
    click: (selector, words = "") => run((all, start) => {
      const control = [...document.querySelectorAll(all)].find(it => it.textContent.startsWith(start));
      control.focus();
      control.click();
    }, selector, words),
    async press(key) {
      await send("Input.dispatchKeyEvent", { type: "keyDown", key, text: key });
      await send("Input.dispatchKeyEvent", { type: "keyUp", key });
      await run(() => {});
    },
    // The processor's time for these steps, which other work on the machine doesn't add to.
    async seconds(steps) {
      const before = await busySeconds();
      await steps();
      return await busySeconds() - before;
    },
  };
}

export async function withTab(steps) {
  setTimeout(() => { throw Error("the page took over five minutes"); }, 300_000).unref();
  const server = await serve(process.env.SITE);
  const profile = fs.mkdtempSync(path.join(os.tmpdir(), "menus-"));
  const chromium = spawn(
    process.env.CHROME_PATH ?? process.env.CHROME ?? "chromium",
    ["--headless", "--no-sandbox", "--window-size=1280,800", "--remote-debugging-pipe", `--user-data-dir=${profile}`],
    { stdio: ["ignore", "ignore", "ignore", "pipe", "pipe"] },
  );
  const command = connect(chromium);
  try {
    await steps(await newTab(command, `http://127.0.0.1:${server.address().port}/`));
  } finally {
    await new Promise(resolve => {
      chromium.on("exit", resolve);
      command("Browser.close");
    });
    server.close();
    fs.rmSync(profile, { recursive: true, force: true, maxRetries: 10 });
  }
}
