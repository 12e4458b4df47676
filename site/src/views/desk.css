#desk {
  grid-area: desk;
  display: flex;
  flex-direction: column;
  contain: size;
  border-left: 1px solid var(--border);
}

.topics { flex: none; padding: 0 1rem; }

@media (width < 62rem), (height < 32rem) {
  #desk { contain: none; min-height: 100dvh; border-left: 0; }
}
