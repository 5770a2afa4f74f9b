.timeline {
  --heading-width: 7.75rem;
  border: 1px solid var(--border);
  border-radius: var(--panel-radius);
  background: var(--card);
  overflow: hidden;
}

.scroller { overflow-x: auto; scroll-padding-left: var(--heading-width); isolation: isolate; }
.strip { position: relative; width: calc(max(100%, 44rem) * var(--scale)); user-select: none; }

@media (max-width: 28rem) {
  .timeline { --heading-width: 6.75rem; }
}
