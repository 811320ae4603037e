// Records the page's sound in place of playing it. Its clock is the frames' (see steps.js).
const samplesPerSecond = 16_000, longestRecording = 40;
const recording = new OfflineAudioContext(1, longestRecording * samplesPerSecond, samplesPerSecond);
Object.defineProperty(recording, "currentTime", { get: () => frameTime / 1000 });
window.AudioContext = function () { return recording; };

// Gives the peak in each tenth of a second, where 1 is the most that a speaker can take.
async function peaks() {
  const samples = (await recording.startRendering()).getChannelData(0);
  const tenth = samplesPerSecond / 10;
  return Array.from({ length: longestRecording * 10 }, (_, at) =>
    Math.max(...samples.subarray(at * tenth, (at + 1) * tenth).map(Math.abs)));
}

// The buzzer is the only harsh note that lasts over a second.
let buzzes = 0;
const stopNote = OscillatorNode.prototype.stop;
OscillatorNode.prototype.stop = function (end) {
  if (this.type === "sawtooth" && end - recording.currentTime > 1) buzzes++;
  stopNote.call(this, end);
};
