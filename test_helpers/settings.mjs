#!/usr/bin/env node
// Answers the port Settings of settings.tests, since a test can't read the real environment.
import { createInterface } from "node:readline";

for await (const line of createInterface({ input: process.stdin })) {
  const call = JSON.parse(line);
  console.log(JSON.stringify({ ok: call.reset ? null : (process.env[call.args[0]] ?? null) }));
}
