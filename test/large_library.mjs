#!/usr/bin/env node
// Times a fill and a standby on the built page in Chromium, with libraries of thousands of programs.
import { spawn } from "node:child_process";
import { once } from "node:events";
import { mkdtempSync, readFileSync, rmSync } from "node:fs";
import { createServer } from "node:http";
import { tmpdir } from "node:os";
import { extname, join } from "node:path";

const mostSeconds = 5;
const mostGapSeconds = 2 * 3600;

// The sample's events, targets and trailers, with drama series of 15, 30, 45 and 60 minutes in turn.
// The first 100 episodes of each have been shown.
function withSeries(sample, count, episodes) {
  const plan = { ...sample, week: { monday: "2027-01-11" }, regulars: [], bookings: [] };
  const license = { licensed_from: "2027-01-01", licensed_until: "2027-12-31" };
  plan.library = sample.library
    .filter(([, program]) => program.genre === "trailer")
    .map(([id, program]) => [id, { ...program, ...license }]);
  for (let series = 0; series < count; series++) {
    for (let episode = 1; episode <= episodes; episode++) {
      plan.library.push([++plan.last_id, {
        title: `Sarja ${series + 1}`, episode, genre: "drama", language: "finnish", rating: "all_ages",
        length: 900 * (series % 4 + 1) - ((episode - 1) % 100 + 1),
        ...license, showings_left: 2, is_shown_before: episode <= 100,
      }]);
    }
  }
  return plan;
}

function serveSite() {
  const types = { ".html": "text/html", ".js": "text/javascript", ".css": "text/css" };
  return createServer((request, response) => {
    const path = new URL(request.url, "http://localhost").pathname.replace(/\/$/, "/index.html");
    try {
      const file = readFileSync(join(process.env.SITE, path));
      response.writeHead(200, { "content-type": types[extname(path)] ?? "text/plain" }).end(file);
    } catch {
      response.writeHead(404).end();
    }
  }).listen(0, "127.0.0.1");
}

// Returns a function that calls Chromium's debugging protocol, on a tab of its own.
async function connect(browser) {
  const waiting = new Map();
  let lastId = 0, received = "", sessionId;
  browser.stdio[4].setEncoding("utf8").on("data", text => {
    const messages = (received + text).split("\0");
    received = messages.pop();
    for (const message of messages.map(it => JSON.parse(it))) waiting.get(message.id)?.(message);
  });
  const call = (method, params = {}) => new Promise((resolve, reject) => {
    waiting.set(++lastId, ({ result, error }) => error ? reject(Error(error.message)) : resolve(result));
    browser.stdio[3].write(JSON.stringify({ id: lastId, sessionId, method, params }) + "\0");
  });
  const { targetId } = await call("Target.createTarget", { url: "about:blank" });
  ({ sessionId } = await call("Target.attachToTarget", { targetId, flatten: true }));
  return call;
}

async function checkPage(call, address) {
  const inPage = async (code, ...values) => {
    const expression = `(${code})(...${JSON.stringify(values)})`;
    const { result, exceptionDetails } =
      await call("Runtime.evaluate", { expression, awaitPromise: true, returnByValue: true });
    if (exceptionDetails) throw Error(exceptionDetails.exception.description);
    return result.value;
  };
  const waitFor = selector => inPage(async selector => {
    for (let tries = 0; !document.querySelector(selector); tries++) {
      if (tries === 2000) throw Error(`The page never showed ${selector}.`);
      await new Promise(resolve => setTimeout(resolve, 10));
    }
  }, selector);
  const open = async () => {
    await call("Page.navigate", { url: address });
    await waitFor(".week-screen");
  };
  const secondsToClick = async (label, outcome) => {
    const start = performance.now();
    await inPage(label => {
      [...document.querySelectorAll("button")].find(it => it.textContent.includes(label)).click();
    }, label);
    await waitFor(outcome);
    return (performance.now() - start) / 1000;
  };

  // The sample is saved once it has been changed.
  await open();
  await secondsToClick("Fill the gaps", ".block.rerun");
  const sample = JSON.parse(await inPage(() => localStorage.plan));

  for (const [count, episodes] of [[20, 100], [10, 500]]) {
    await inPage(plan => { localStorage.plan = plan; }, JSON.stringify(withSeries(sample, count, episodes)));
    await open();
    const fill = await secondsToClick("Fill the gaps", ".block.rerun");
    const gaps = await inPage(() => document.querySelector(".seconds dl div:has(.gaps) dd").textContent);
    const standby = await secondsToClick("Standby", ".changes li");
    console.log(`${count} series of ${episodes}: a fill took ${fill.toFixed(1)} s and left ${gaps}, `
      + `and a standby took ${standby.toFixed(1)} s.`);
    const gapSeconds = gaps.split(":").reduce((total, part) => total * 60 + Number(part), 0);
    if (!(Math.max(fill, standby) < mostSeconds && gapSeconds < mostGapSeconds)) process.exitCode = 1;
  }
}

const server = serveSite();
await once(server, "listening");
const profile = mkdtempSync(join(tmpdir(), "large-library-"));

// Chromium can't have its own sandbox as root.
const flags = ["--headless", "--remote-debugging-pipe", `--user-data-dir=${profile}`,
  ...(process.getuid?.() === 0 ? ["--no-sandbox"] : [])];
const browser = spawn(process.env.CHROME_PATH ?? "chromium", flags,
  { stdio: ["ignore", "ignore", "ignore", "pipe", "pipe"] });
try {
  await checkPage(await connect(browser), `http://127.0.0.1:${server.address().port}/`);
} finally {
  browser.kill();
  await once(browser, "exit");
  server.close();
  rmSync(profile, { recursive: true, force: true, maxRetries: 10 });
}
