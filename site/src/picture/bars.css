.tone-plain { fill: var(--downstream) }
.tone-upstream { fill: var(--upstream) }
.tone-warning { fill: var(--flag) }
.tone-warning rect { fill: #f08a3c }
rect { stroke: var(--paper); stroke-width: 1 }

text { stroke: var(--paper); stroke-width: 4; paint-order: stroke; font-size: 12px; text-anchor: middle }
.level { stroke: var(--muted-foreground) }
.guide { stroke-dasharray: 5 5; opacity: .7 }
.level-name { fill: var(--muted-foreground); font-size: 13px; text-anchor: end }

@media (max-width: 40rem) {
  .bar text { display: none }
  .level-name { font-size: 24px }
}
