.portrait { display: block; width: 100%; height: auto }

.marion { --wall: #f3d9a4; --skin: #a9714b; --hair: #2b1d18; --coat: #2f6f68; --trim: #e2733f; --kettle: #d9573f }
.priya { --wall: #cfe3dc; --skin: #c68b5e; --hair: #211a1c; --coat: #a8506b; --trim: #e8b23f; --kettle: #fbf6ec }
.dot { --wall: #f5d3cc; --skin: #f6d2b8; --hair: #b8508a; --coat: #e0a030; --trim: #2f6f68; --kettle: #a9d6e0 }
.ines { --wall: #cddcec; --skin: #dfab82; --hair: #54321f; --coat: #c05a3c; --trim: #fbf0da; --kettle: #9dbb98 }
.agnes { --wall: #e0d6ea; --skin: #f2cfba; --hair: #fbfafa; --coat: #7868a0; --trim: #8a5a3c; --kettle: #d48d54 }
.tamsin { --wall: #d8e3bd; --skin: #f3cdb0; --hair: #b24d22; --coat: #39465c; --trim: #2c2622; --kettle: #aeb6bc }
.jo { --wall: #d9d5cc; --skin: #e8b694; --hair: #8d6432; --coat: #e86f2a; --trim: #f6c52e; --kettle: #6f9fd0 }
.wen { --wall: #f6dfc4; --skin: #ebc298; --hair: #1c1a20; --coat: #3f83b0; --trim: #fbf6ec; --kettle: #e9a7a0 }
.beatrix { --wall: #c5dbd0; --skin: #f1d0bd; --hair: #9b9aa5; --coat: #7a2639; --trim: #fffaf0; --kettle: #e6c26a }

.moss { --wall: #efe0c0; --skin: #7d4f33; --hair: #1d1614; --coat: #5f7a3f; --trim: #f0c04a; --kettle: #e9e2d4 }
.plum { --wall: #d6e4d8; --skin: #d9a377; --hair: #2a1c18; --coat: #6d3a62; --trim: #e9b44c; --kettle: #8fb7c9 }
.rust { --wall: #d3e0e8; --skin: #f5d5be; --hair: #d9b25e; --coat: #ad5230; --trim: #3c3a56; --kettle: #c9cfd2 }
.navy { --wall: #f1dcc8; --skin: #6b422b; --hair: #c9c6c6; --coat: #28395e; --trim: #eeb94e; --kettle: #d96a55 }
.teal { --wall: #f2d8d2; --skin: #f0c7a6; --hair: #6b3f22; --coat: #1f7f86; --trim: #f4e6c8; --kettle: #f0d36b }
.rose { --wall: #dbe4c6; --skin: #b97f55; --hair: #241a1a; --coat: #cf6f86; --trim: #2c2622; --kettle: #86aeca }
.olive { --wall: #e4d9ec; --skin: #f7d9c4; --hair: #c4622d; --coat: #77762f; --trim: #4a2f28; --kettle: #f3eee2 }
.slate { --wall: #f4e2b8; --skin: #e6bd92; --hair: #d8d6da; --coat: #566474; --trim: #fffaf0; --kettle: #c9594a }
.berry { --wall: #cfe0e6; --skin: #8e5b3b; --hair: #19141a; --coat: #962d50; --trim: #fffaf0; --kettle: #a8c9a0 }
.ochre { --wall: #d2dcef; --skin: #eac29e; --hair: #1e1b22; --coat: #c48f2a; --trim: #b23f3a; --kettle: #7fae9f }
.sky { --wall: #f3d6c0; --skin: #f4cfb4; --hair: #8a5a34; --coat: #5c9bc7; --trim: #fffaf0; --kettle: #e39b6b }
.pine { --wall: #ecd9dd; --skin: #cb9468; --hair: #45302a; --coat: #27553f; --trim: #dd7b55; --kettle: #b9a6d1 }

.wall { fill: var(--wall) }
.shelves { fill: color-mix(in srgb, var(--wall) 88%, #3a2a18) }
.hair { fill: var(--hair) }
.coat { fill: var(--coat) }
.skin { fill: var(--skin) }
.neck { fill: color-mix(in srgb, var(--skin) 85%, #5a2a10) }
.trim { fill: var(--trim) }
.kettle { fill: var(--kettle) }
.eyes, .fitting { fill: #2c2220 }
.counter { fill: #7c5134 }
.counter-top { fill: #a8744a }

.cheek { fill: #e0452f; opacity: 0.14; transition: opacity 0.5s }
.impatient .cheek { opacity: 0.28 }
.fuming .cheek { opacity: 0.55 }

.feature, .nose, .frames, .hoops, .pearls, .handle, .shine, .dead-face, .clock-hands {
  fill: none;
  stroke: #2c2220;
  stroke-width: 2;
  stroke-linecap: round;
}
.feature { stroke-width: 2.6; transition: d 0.5s }
.nose { opacity: 0.3 }
.frames, .hoops { stroke: var(--trim) }
.pearls { stroke: var(--trim); stroke-width: 6; stroke-dasharray: 0 6.5 }
.handle { stroke-width: 6 }
.shine { stroke: #fff; stroke-width: 3; opacity: 0.45 }
.clock-hands { stroke: var(--wall); stroke-width: 2.5 }
