.portrait { display: block; width: 100%; height: auto }

.marion { --wall: #f3d9a4; --skin: #a9714b; --hair: #2b1d18; --coat: #2f6f68; --trim: #e2733f; --kettle: #d9573f }
.priya { --wall: #cfe3dc; --skin: #c68b5e; --hair: #211a1c; --coat: #a8506b; --trim: #e8b23f; --kettle: #fbf6ec }
.dot { --wall: #f5d3cc; --skin: #f6d2b8; --hair: #b8508a; --coat: #e0a030; --trim: #2f6f68; --kettle: #a9d6e0 }
.ines { --wall: #cddcec; --skin: #dfab82; --hair: #54321f; --coat: #c05a3c; --trim: #fbf0da; --kettle: #9dbb98 }
.agnes { --wall: #e0d6ea; --skin: #f2cfba; --hair: #fbfafa; --coat: #7868a0; --trim: #8a5a3c; --kettle: #d48d54 }
.tamsin { --wall: #d8e3bd; --skin: #f3cdb0; --hair: #b24d22; --coat: #39465c; --trim: #2c2622; --kettle: #aeb6bc }
.jo { --wall: #d9d5cc; --skin: #e8b694; --hair: #8d6432; --coat: #e86f2a; --trim: #f6c52e; --kettle: #6f9fd0 }
.wen { --wall: #f6dfc4; --skin: #ebc298; --hair: #1c1a20; --coat: #3f83b0; --trim: #fbf6ec; --kettle: #e9a7a0 }
.beatrix { --wall: #c5dbd0; --skin: #f1d0bd; --hair: #9b9aa5; --coat: #7a2639; --trim: #fffaf0; --kettle: #e6c26a }

.wall { fill: var(--wall) }
.shelves { fill: color-mix(in srgb, var(--wall) 88%, #3a2a18) }
.hair { fill: var(--hair) }
.coat { fill: var(--coat) }
.skin { fill: var(--skin) }
.neck { fill: color-mix(in srgb, var(--skin) 85%, #5a2a10) }
.trim { fill: var(--trim) }
.kettle { fill: var(--kettle) }
.eyes, .fitting { fill: #2c2220 }
.counter { fill: #7c5134 }
.counter-top { fill: #a8744a }

.cheek { fill: #e0452f; opacity: 0.14; transition: opacity 0.5s }
.impatient .cheek { opacity: 0.28 }
.fuming .cheek { opacity: 0.55 }

.feature, .nose, .frames, .hoops, .pearls, .handle, .shine, .dead-face, .clock-hands {
  fill: none;
  stroke: #2c2220;
  stroke-width: 2;
  stroke-linecap: round;
}
.feature { stroke-width: 2.6; transition: d 0.5s }
.nose { opacity: 0.3 }
.frames, .hoops { stroke: var(--trim) }
.pearls { stroke: var(--trim); stroke-width: 6; stroke-dasharray: 0 6.5 }
.handle { stroke-width: 6 }
.shine { stroke: #fff; stroke-width: 3; opacity: 0.45 }
.clock-hands { stroke: var(--wall); stroke-width: 2.5 }
