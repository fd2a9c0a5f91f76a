@import "stet/look";

@palette { color: #35c2b0; gray: cool }

:root {
  --font-size: 14px;
  --hole: #ff5d6c;
  --interference: #c79bff;
}

.tower-millbrook { --tower: #ffd666; }
.tower-raven_crag { --tower: #6cc4ff; }
.tower-beacon_hill { --tower: #7ee8a8; }
.tower-eastfield { --tower: #8fa4ff; }
.tower-quarry { --tower: #ffa566; }
.tower-larch_wood { --tower: #c2e86b; }
.tower-westmere { --tower: #5fe6e0; }

/* The map's layers are composited apart, so that moving phones don't repaint the hills. */
.layer { position: absolute; inset: 0; width: 100%; height: 100%; fill-rule: evenodd; }
