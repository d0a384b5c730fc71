<style>
text { font-family: Helvetica, Arial, "Liberation Sans", sans-serif; font-size: 12px }
.title { font-size: 22px; font-weight: bold }
.subtitle { font-size: 14px; fill: #52606d }
.heading { font-size: 15px; font-weight: bold }
.rule { stroke-opacity: 0.25 }
.quiet { fill: #52606d }
.grid { stroke-opacity: 0.08 }
.frame { fill: none; stroke: #7b8794 }
.ray { stroke-width: 1.3 }
.mode { stroke-width: 2.4 }
.assumed { stroke-width: 1.6; stroke-dasharray: 5 4 }
.unsurveyed { fill: #eceff1 }
.surveyed { fill: white }
.band { fill: #fde0dd; stroke: #f2a6a0; stroke-width: 0.7 }
.band-strip { fill: #ef9a9a; stroke: #ef9a9a; stroke-width: 0.7 }
.clear-strip { fill: #b7e1bb }
.recommended { stroke-width: 1.5; stroke-dasharray: 2 3 }
.crossing { stroke: white; stroke-width: 1.5 }
.along { stroke-width: 5; stroke-linecap: round }
.leader { stroke-width: 0.8 }
.haloed { stroke: white; stroke-opacity: 0.75; stroke-width: 3; stroke-linejoin: round; paint-order: stroke }
</style>
