<style>
.set { stroke-width: 2 }
.blocked { stroke-width: 1.5; stroke-dasharray: 9 5 }
.blocked-mark { stroke-width: 2.4; stroke-linecap: round }
</style>
