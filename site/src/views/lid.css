.lid { position: absolute; inset: 0; width: 100%; height: 100%; border-radius: 6px }
.rosette { fill: none; stroke: #27564e; opacity: 0.6 }
.stamp { opacity: 0.4 }
.stamp rect { fill: none; stroke: #27564e; stroke-width: 2 }
.stamp text { fill: #27564e; font: 700 14px ui-monospace, monospace; text-anchor: middle }
