.scene {
  --ink: light-dark(#2a3f52, #9fb3c4);
  --pale: light-dark(#fff, #1d2b38);

  display: block;
  width: 100%;
  border-radius: 8px;
}

.sky { fill: light-dark(#e9f2f7, #16232f) }
.cloud { fill: light-dark(#fff, #223343) }
.town { fill: light-dark(#d8e5ee, #1c2c3a) }
.sea { fill: light-dark(#7db6cf, #1f4a63) }
.land { fill: light-dark(#ddd4bf, #35393b) }
.boxes { fill: light-dark(#a5b4c0, #4f6272) }
.shed { fill: light-dark(#b7c3cd, #44566a) }
.machine { fill: var(--ink) }
.doorway, .windows { fill: var(--pale) }
.bridge { fill: var(--pale); stroke: var(--ink) }
.premises, .lot, .pin { fill: var(--tone); transition: fill 0.6s }
.shell-box { fill: var(--pale); stroke: var(--tone); stroke-width: 1.5 }

.steel, .cable, .ribs, .wheels, .waves { fill: none; stroke: var(--ink); stroke-linecap: round; stroke-linejoin: round }
.steel { stroke: light-dark(#64798b, #6d8396); stroke-width: 3 }
.cable { stroke-width: 1.5 }
.ribs { stroke: var(--pale); opacity: 0.55 }
.wheels { stroke: light-dark(#15212c, #cfdae3); stroke-width: 7 }
.waves { stroke: #fff; stroke-dasharray: 14 26; opacity: 0.45 }

text { fill: var(--ink); font-size: 12px; font-weight: 700; letter-spacing: 0.14em; text-anchor: middle; text-transform: uppercase }

.moves { transition: translate 0.7s ease-in-out }
