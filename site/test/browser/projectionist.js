// Runs inside the page, before the site's own code. It hands out the animation frames, so that the
// film can be stopped on any millisecond. The real clock and random numbers are left running.

let now = 0;
let lastRequest = 0;
const requests = new Map();
window.requestAnimationFrame = (callback) => {
  requests.set(++lastRequest, callback);
  return lastRequest;
};
window.cancelAnimationFrame = (request) => requests.delete(request);

const find = (selector) => document.querySelector(selector);
const settle = () => new Promise((wake) => setTimeout(wake));

function expect(isTrue, complaint) {
  if (!isTrue) throw new Error(complaint);
}

// Lets some milliseconds pass, and has the page draw.
async function tick(elapsed) {
  await settle();
  now += elapsed;
  const callbacks = [...requests.values()];
  requests.clear();
  for (const callback of callbacks) callback(now);
  await settle();
}

async function firstPicture() {
  while (!find("canvas") || find("canvas").width !== find("canvas").clientWidth) await tick(0);
}

function press(key) {
  find("main").dispatchEvent(new KeyboardEvent("keydown", { key, bubbles: true }));
}

// The crank goes round once in three seconds.
function filmTime() {
  const degrees = parseFloat(find(".crank g").getAttribute("transform").replace("rotate(", ""));
  return Math.round((degrees / 360) * 3000);
}

// Cranks by the arrow keys, a fifth of a second each, and draws nothing on the way.
async function crankTo(time) {
  const presses = (time - filmTime()) / 200;
  for (let i = 0; i < Math.abs(presses); i++) press(presses < 0 ? "ArrowLeft" : "ArrowRight");
  await tick(0);
  expect(filmTime() === time, `the crank stopped at ${filmTime()} ms, and not at ${time}`);
}

// What was on show at each moment of the film, the first time.
const seen = new Map();
let comparisons = 0;

// Remembers what's on show, or fails if that isn't what this moment showed before.
async function look() {
  const canvas = find("canvas");
  const pixels = canvas.getContext("2d").getImageData(0, 0, canvas.width, canvas.height).data;
  const sight = {
    picture: new Uint32Array(await crypto.subtle.digest("SHA-1", pixels)).join(),
    card: find(".titles").textContent,
    debt: find(".debt").textContent,
    bought: find(".bought").textContent,
    mark: find("li[aria-current]")?.id,
  };

  const first = seen.get(filmTime());
  if (!first) return seen.set(filmTime(), sight);

  comparisons++;
  for (const part in sight) expect(sight[part] === first[part], `the ${part} at ${filmTime()} ms has changed`);
}
