#!/usr/bin/env node
// Answers the port Screenshots of screenshots.tests, since a test can't read a real file.
import { readFileSync } from "node:fs";
import { createInterface } from "node:readline";
import { inflateSync } from "node:zlib";

// Chromium saves 8-bit RGB, and no other kind of PNG is read here.
function decode(png) {
  const [width, height] = [png.readUInt32BE(16), png.readUInt32BE(20)];
  if (png[24] !== 8 || png[25] !== 2 || png[28] !== 0) throw new Error("not a plain RGB picture");

  const chunks = [];
  for (let at = 8; at < png.length; at += 12 + png.readUInt32BE(at)) {
    if (png.toString("latin1", at + 4, at + 8) !== "IDAT") continue;
    chunks.push(png.subarray(at + 8, at + 8 + png.readUInt32BE(at)));
  }

  // Each row begins with a byte that says how its other bytes were predicted.
  const [bytes, stride] = [inflateSync(Buffer.concat(chunks)), 1 + 3 * width];
  for (let row = 0; row < bytes.length; row += stride) {
    for (let at = row + 1; at < row + stride; at++) {
      const left = at > row + 3 ? bytes[at - 3] : 0;
      const above = row > 0 ? bytes[at - stride] : 0;
      const corner = at > row + 3 && row > 0 ? bytes[at - stride - 3] : 0;
      bytes[at] += predict(bytes[row], left, above, corner);
    }
  }

  return ({ x, y }) => {
    if (x < 0 || x >= width || y < 0 || y >= height) throw new Error(`${x}, ${y} is off the screen`);
    const at = y * stride + 1 + 3 * x;
    return { red: bytes[at], green: bytes[at + 1], blue: bytes[at + 2] };
  };
}

function predict(filter, left, above, corner) {
  if (filter === 0) return 0;
  if (filter === 1) return left;
  if (filter === 2) return above;
  if (filter === 3) return (left + above) >> 1;

  const guess = left + above - corner;
  const closest = Math.abs(guess - left) <= Math.abs(guess - above) ? left : above;
  return Math.abs(guess - closest) <= Math.abs(guess - corner) ? closest : corner;
}

const pictures = new Map();

function colorsAt(name, pixels) {
  if (!pictures.has(name)) pictures.set(name, decode(readFileSync(`tmp/screenshots/${name}.png`)));
  return pixels.map(pictures.get(name));
}

for await (const line of createInterface({ input: process.stdin })) {
  const call = JSON.parse(line);
  if (call.reset) pictures.clear();
  try {
    console.log(JSON.stringify({ ok: call.reset ? null : colorsAt(...call.args) }));
  } catch (error) {
    console.log(JSON.stringify({ stop: error.message }));
  }
}
