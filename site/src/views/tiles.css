.batch { shape-rendering: crispEdges }
.blank { stroke: var(--blank-tile) }
