@import "stet/look";

@palette { color: #f5a63c; gray: warm }

.game { display: grid; grid-template-rows: auto 1fr; height: 100dvh }
.stage { position: relative; min-height: 0 }
.stage canvas { position: absolute; inset: 0; width: 100%; height: 100% }
