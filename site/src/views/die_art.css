.die-art {
  display: block;
  flex: none;
  width: var(--die-size);
  height: var(--die-size);
  border-radius: 50%;
  stroke-linejoin: round;
}

.front { --metal: #d9e0e8; --shine: #f8fafc; --tone: #475466 }
.back { --metal: #ecdfbf; --shine: #fffaec; --tone: #66542c }

.flan { fill: var(--metal); stroke: var(--ink); stroke-width: 3 }
.legend, .beads, .engraved, .pellets { fill: none; stroke: var(--tone) }
.legend { stroke-width: 6; stroke-dasharray: 2 1.5 2 4 3.5 4 1.5 1.5 1.5 1.5 1.5 5.5; opacity: 0.45 }
.beads { stroke-width: 1.8; stroke-dasharray: 0 4; stroke-linecap: round }
.relief { fill: var(--shine); stroke: var(--tone); stroke-width: 2 }
.engraved { stroke-width: 2; stroke-linecap: round }
.pellets { stroke-linecap: round }
.flaw { fill: #c8102e; stroke: white; stroke-width: 5; stroke-linejoin: round; paint-order: stroke }
