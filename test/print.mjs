#!/usr/bin/env node
// Prints the built page to PDF, and measures the stencil there. A page test has the print styles
// but no paper, so it can't see a sheet that's been shrunk, split or pushed off its page.
import assert from "node:assert/strict";
import { spawn } from "node:child_process";
import { once } from "node:events";
import { mkdtempSync, readFile, rmSync } from "node:fs";
import { createServer } from "node:http";
import { tmpdir } from "node:os";
import { extname, join } from "node:path";
import { inflateSync } from "node:zlib";

const papers = { A4: [210, 297], Letter: [215.9, 279.4] };

const types = { ".html": "text/html", ".js": "text/javascript", ".wasm": "application/wasm" };
const server = createServer((request, response) => {
  const path = request.url === "/" ? "index.html" : request.url;
  readFile(join(process.env.SITE, path), (error, body) => {
    response.writeHead(error ? 404 : 200, { "content-type": types[extname(path)] ?? "text/plain" });
    response.end(body);
  });
}).listen(0, "127.0.0.1");
await once(server, "listening");

const profile = mkdtempSync(join(tmpdir(), "print-"));
const chromium = spawn(
  process.env.CHROME_PATH ?? process.env.CHROME ?? "chromium",
  ["--headless", "--no-sandbox", "--remote-debugging-pipe", `--user-data-dir=${profile}`],
  { stdio: ["ignore", "ignore", "pipe", "pipe", "pipe"], timeout: 240_000 },
);

// Chromium's helpers outlive it for a moment, and go on writing to its profile. They share its
// stderr, so that closes only when they've all gone.
chromium.stderr.resume();
const exited = once(chromium, "close");

const waiting = [];
let unread = "";
chromium.stdio[4].on("data", (bytes) => {
  const messages = (unread + bytes).split("\0");
  unread = messages.pop();
  for (const reply of messages.map((text) => JSON.parse(text))) waiting[reply.id]?.(reply);
});

async function send(method, params = {}, sessionId) {
  const answered = new Promise((resolve) => waiting.push(resolve));
  chromium.stdio[3].write(JSON.stringify({ id: waiting.length - 1, method, params, sessionId }) + "\0");
  const reply = await Promise.race([answered, exited.then(() => ({ error: "Chromium has gone" }))]);
  assert.equal(reply.error, undefined);
  return reply.result;
}

async function openPage() {
  const url = `http://127.0.0.1:${server.address().port}/`;
  const { targetId } = await send("Target.createTarget", { url: "about:blank" });
  const { sessionId } = await send("Target.attachToTarget", { targetId, flatten: true });
  await send("Page.navigate", { url }, sessionId);
  const run = async (expression) => (await send("Runtime.evaluate", { expression }, sessionId)).result.value;
  const until = async (expression) => {
    while (!(await run(expression))) await new Promise((resolve) => setTimeout(resolve, 50));
  };

  await until(`document.querySelector("#guide") != null`);
  const print = async ([width, height]) => {
    const paper = { paperWidth: width / 25.4, paperHeight: height / 25.4 };
    return pagesOf(Buffer.from((await send("Page.printToPDF", paper, sessionId)).data, "base64"));
  };

  return { run, until, print, close: () => send("Target.closeTarget", { targetId }) };
}

// For each page, the box around each of its paths, in millimeters.
function pagesOf(pdf) {
  const text = pdf.toString("latin1");
  return [...text.matchAll(/\/Type \/Page\b.*?\/Contents (\d+) 0 R/gs)].map(([, id]) => {
    const start = text.indexOf("stream\n", text.indexOf(`\n${id} 0 obj`)) + 7;
    return boxesOf(inflateSync(pdf.subarray(start, text.indexOf("\nendstream", start))).toString("latin1"));
  });
}

function boxesOf(content) {
  const boxes = [], saved = [], point = 25.4 / 72;
  let matrix = [point, 0, 0, point, 0, 0], numbers = [], path = [];
  const moved = (x, y) => [matrix[0] * x + matrix[2] * y + matrix[4], matrix[1] * x + matrix[3] * y + matrix[5]];
  for (const word of content.split(/\s+/)) {
    if (/^-?[\d.]+$/.test(word)) {
      numbers.push(Number(word));
      continue;
    }

    const [a, b, c, d, e, f] = numbers, [p, q, r, s] = matrix;
    if (word === "q") saved.push(matrix);
    if (word === "Q") matrix = saved.pop();
    if (word === "cm") matrix = [a * p + b * r, a * q + b * s, c * p + d * r, c * q + d * s, ...moved(e, f)];
    if (word === "m" || word === "l" || word === "c") path.push(moved(...numbers.slice(-2)));
    if (word === "re") path.push(moved(a, b), moved(a + c, b + d));
    if (["S", "f", "f*", "B", "n"].includes(word)) {
      const [xs, ys] = [0, 1].map((axis) => path.map((at) => at[axis]));
      const [x, y] = [Math.min(...xs), Math.min(...ys)];
      if (word !== "n") boxes.push({ x, y, width: Math.max(...xs) - x, height: Math.max(...ys) - y });
      path = [];
    }

    numbers = [];
  }

  return boxes;
}

const find = (page, width, height) =>
  page.find((box) => Math.abs(box.width - width) < 0.25 && Math.abs(box.height - height) < 0.25);

// Each loaf has one cut across its middle. `cut` and `top` are as they should be on paper.
const loaves = [
  { design: { sizes: { diameter: 20 } }, sheets: 1, cut: [120, 0], top: [184, 184] },
  { design: { sizes: { diameter: 30 } }, sheets: 4, cut: [180, 0], top: [276, 276] },
  { design: { shape: "oval" }, sheets: 1, cut: [0, 156], top: [147.2, 239.2] },
];

try {
  const tab = await openPage();
  const strokes = [{ trail: [{ x: -600, y: 0 }, { x: 600, y: 0 }] }];
  for (const { design, sheets, cut, top } of loaves) {
    await tab.run(`localStorage.setItem("design", '${JSON.stringify({ ...design, strokes })}')`);
    const page = await openPage();
    await page.until(`document.querySelectorAll("#guide li").length == 1`);
    for (const paper of Object.values(papers)) assert.equal((await page.print(paper)).length, 1);

    await page.run(`document.querySelector("#guide [role=switch]").click()`);
    await page.until(`document.querySelector(".paper") != null`);
    const opacity = await page.run(`getComputedStyle(document.querySelector(".paper circle")).fillOpacity`);
    assert.ok(opacity < 0.5, "a cut shows through its number");
    for (const [name, [width, height]] of Object.entries(papers)) {
      const [guide, ...printed] = await page.print([width, height]);
      assert.ok(!find(guide, 190, 240), `the guide has its own page of ${name}`);
      assert.equal(printed.length, sheets, `each sheet takes one page of ${name}`);
      for (const sheet of printed) {
        const [area, bar] = [find(sheet, 190, 240), find(sheet, 50, 2)];
        assert.ok(area && bar && find(sheet, ...cut) && find(sheet, ...top), `it's true to size on ${name}`);
        assert.ok(area.x > 8 && area.x + 190 < width - 8 && bar.y > 8 && area.y + 240 < height - 8);
      }
    }

    await page.close();
  }
} finally {
  chromium.kill();
  await exited;
  server.close();
  server.closeAllConnections();
  rmSync(profile, { recursive: true, force: true, maxRetries: 10 });
}
