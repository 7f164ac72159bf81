.writer { position: relative; min-height: 17rem }

.highlights, textarea { padding: .5rem .75rem; border: 0 }
.highlights { color: transparent }

textarea {
  position: absolute;
  inset: 0;
  width: 100%;
  height: 100%;
  max-height: none;
  background: none;
  box-shadow: 0 0 0 1px var(--border);
  overflow: hidden;
  resize: none;
}
