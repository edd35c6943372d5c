#!/usr/bin/env node
// Cranking backward and forward shows the same events. This compares every pixel of the built page's
// canvas, with its title card, its counts of throws and seconds, and its marked ticket. The tests run
// inside the page, where browser/projectionist.js gives them their helpers.
import { readFileSync } from "node:fs";
import { runInPage } from "./browser/chromium.mjs";

// A tangle at all four rigs, with a click in the middle of an accident and one during a replay.
async function tangle() {
  const end = 36_000;
  const clicks = { 400: "1", 600: "2", 1000: "3", 1200: "3", 9000: "5" };
  await firstPicture();
  for (let time = 0; time < end; time += 200) {
    expect(filmTime() === time, `the motor is at ${filmTime()} ms, and not at ${time}`);
    await look();
    if (clicks[time]) press(clicks[time]);
    if (time === 15_000) {
      await crankTo(8000);
      press("6");
    }

    await tick(200);
  }

  // A blank or frozen page would be the same each time too.
  const sights = [...seen.values()];
  expect(new Set(sights.map((sight) => sight.picture)).size === end / 200, "two frames look alike");
  expect(new Set(sights.map((sight) => sight.card)).size > 8, "there were too few title cards");
  const debts = sights.map((sight) => sight.debt.match(/\d+/)?.[0] ?? "0");
  const changes = debts.filter((debt, i) => debt !== debts[i - 1]).join(" ");
  expect(changes === "0 1 2 3 4 5 4 3 4 3 2 1 0", `the debt went ${changes}`);

  // Back by hand, forward by the motor, and then in leaps both ways.
  for (let time = end - 200; time >= 0; time -= 200) {
    await crankTo(time);
    await look();
  }

  press("p");
  for (let time = 200; time < end; time += 200) {
    await tick(200);
    await look();
  }

  for (let leap = 1; leap <= 30; leap++) {
    await crankTo((leap * 13_400) % end);
    await look();
  }

  expect(seen.size === end / 200, "the replay stopped between the frames that were shot");
  return `${comparisons} frames were the same again`;
}

// Four props on the Duchess, whose heap and numbers are seen as it's built and as it's paid for.
async function duchess() {
  const moments = [1400, 2000, 2600, 7000, 13_400, 14_000, 17_600, 24_000];
  await firstPicture();
  for (let time = 200; time <= 24_000; time += 200) {
    await tick(200);
    if (moments.includes(time)) await look();
    if (time <= 2400 && time % 600 === 0) press("3");
  }

  for (const time of [...moments.toReversed(), ...moments]) {
    await crankTo(time);
    await look();
  }

  expect(comparisons === 2 * moments.length, "a moment wasn't seen the first time");
  return `${comparisons} frames were the same again`;
}

// A stake and a sentry at the last moment, which put off two throws, and a stake during a replay.
async function precautions() {
  const end = 25_000;
  const keys = { 600: "1", 1200: "2", 11_400: "3", 11_600: "7h" };
  await firstPicture();
  for (let time = 0; time <= end; time += 200) {
    await look();
    for (const key of keys[time] ?? "") press(key);
    if (time < end) await tick(200);
  }

  const throws = [...seen.keys()].filter((time) => time > 1200 && seen.get(time).mark !== seen.get(time - 200).mark);
  expect(throws.join() === "10600,16800,21800", `the throws came at ${throws}`);
  expect(seen.get(end).bought === "You’ve bought 2 seconds.", seen.get(end).bought);

  for (let time = end; time >= 0; time -= 200) {
    await crankTo(time);
    await look();
  }

  await crankTo(5000);
  press("9");
  await tick(0);
  expect(filmTime() === end, `the film cut to ${filmTime()} ms`);
  for (let time = end; time >= 0; time -= 1000) {
    await crankTo(time);
    await look();
  }

  // It's tied from then on, so the next tantrum yanks out a stake.
  for (const time of [end, 40_000, 55_000]) {
    await crankTo(time);
    if (time < 55_000) press("1");
    await tick(0);
  }

  expect(find("#ticket-5").textContent.includes("a bucket, your stake"), find("#ticket-5").textContent);
  return `${comparisons} frames were the same again`;
}

// The bench's sentry is called off as the film is shot, and the cannon's during a replay.
async function callingOff() {
  const end = 15_000;
  const keys = { 600: "1", 1200: "b", 1800: "n", 5000: "b" };
  await firstPicture();
  for (let time = 0; time <= end; time += 200) {
    await look();
    if (keys[time]) press(keys[time]);
    if (time < end) await tick(200);
  }

  const debts = [10_400, 10_600].map((time) => seen.get(time).debt).join(" ");
  expect(debts === "Tuesday owes 1 throw. Tuesday owes nothing.", debts);

  for (let time = end; time >= 4000; time -= 200) {
    await crankTo(time);
    await look();
  }

  press("n");
  await tick(0);
  expect(filmTime() === end, `the film cut to ${filmTime()} ms`);
  expect(find(".toast").textContent.includes("Called off!"), find(".toast").textContent);
  while (filmTime() < end + 600) {
    await tick(200);
    await look();
  }

  for (let time = end + 600; time >= 0; time -= 200) {
    await crankTo(time);
    await look();
  }

  return `${comparisons} frames were the same again`;
}

// Clicks have no limit, so this has more than anyone is likely to make.
async function heap() {
  const moments = [2000, 11_000, 400_000, 790_000, 820_000];
  await firstPicture();
  for (let click = 0; click < 200; click++) {
    press(`${(click % 6) + 1}`);
    if (click % 25 === 0) await tick(200);
  }

  for (const time of [...moments, ...moments.toReversed()]) {
    await crankTo(time);
    await look();
  }

  expect(seen.get(2000).debt === "Tuesday owes 200 throws.", seen.get(2000).debt);
  expect(seen.get(820_000).debt === "Tuesday owes nothing.", seen.get(820_000).debt);
  return `${comparisons} frames were the same again`;
}

const helpers = readFileSync(new URL("browser/projectionist.js", import.meta.url), "utf8");
await runInPage(helpers, [tangle, duchess, precautions, callingOff, heap]);
