// Runs a live show. The animation's clock stays paused, and is only ever set to a time in the clip
// of the cue that the host has reached, so not even a stalled browser can run on into the next.
const svg = document.documentElement;
const clips = JSON.parse(document.getElementById("clips").textContent);
const counter = document.querySelector("#counter text");
let cue = 0;
let nextFrame = 0;
let addressRetry = 0;

function show(number, isPlayed) {
  cancelAnimationFrame(nextFrame);
  cue = number;
  counter.textContent = `Cue ${cue}`;

  const [start, rest] = clips[cue];
  const pressedAt = performance.now();
  const draw = () => {
    const time = isPlayed ? Math.min(start + performance.now() - pressedAt, rest) : rest;
    svg.setCurrentTime(time / 1000);
    if (time < rest) nextFrame = requestAnimationFrame(draw);
  };
  draw();
  writeAddress();
}

// After a flurry of presses, a browser refuses to change the address for a while.
function writeAddress() {
  clearTimeout(addressRetry);
  try {
    history.replaceState(null, "", `#${cue}`);
  } finally {
    if (location.hash !== `#${cue}`) addressRetry = setTimeout(writeAddress, 250);
  }
}

function followAddress() {
  const digits = location.hash.slice(1);
  const isCue = /^[0-9]+$/.test(digits) && Number(digits) < clips.length;
  show(isCue ? Number(digits) : 0, false);
}

function forward() { if (cue < clips.length - 1) show(cue + 1, true); }
function back() { if (cue > 0) show(cue - 1, false); }
function home() { show(0, false); }

const jobs = new Map([
  ...[" ", "Enter", "ArrowRight", "ArrowDown", "PageDown"].map(key => [key, forward]),
  ...["ArrowLeft", "ArrowUp", "PageUp", "Backspace"].map(key => [key, back]),
  ["Home", home],
]);

addEventListener("keydown", event => {
  const job = jobs.get(event.key);
  if (!job || event.ctrlKey || event.altKey || event.metaKey) return;
  event.preventDefault();
  if (!event.repeat) job();
});
addEventListener("click", forward);
addEventListener("hashchange", followAddress);
addEventListener("popstate", followAddress);  // The address was typed in again, unchanged.

// Two quick clicks would otherwise select a word.
svg.style.userSelect = svg.style.webkitUserSelect = "none";

svg.pauseAnimations();
document.getElementById("still").remove();
document.getElementById("action").removeAttribute("display");
followAddress();
