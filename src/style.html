<style>
text { font-family: Helvetica, Arial, "Liberation Sans", sans-serif; font-size: 12px; fill: #1f2933 }
.title { font-size: 22px; font-weight: bold }
.subtitle { font-size: 14px; fill: #52606d }
.quiet { fill: #52606d }
.grid { stroke: #1f2933; stroke-opacity: 0.08 }
.frame { fill: none; stroke: #7b8794 }
.ray { stroke: #3e4c59; stroke-width: 1.3 }
.mode { stroke-width: 2.4 }
.assumed { stroke-width: 1.6; stroke-dasharray: 5 4 }
</style>
