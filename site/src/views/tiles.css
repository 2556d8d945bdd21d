.batch { shape-rendering: crispEdges; transition: opacity 0.2s }
.dimmed { opacity: 0.16 }
.blank { stroke: var(--blank-tile) }
