.legend {
  display: grid;
  align-content: center;
  gap: 0.2rem;
  min-height: 6rem;
  padding: 0.4rem 1rem;
  font-size: 0.82rem;
  text-align: center;
}

p { margin: 0; }

ul {
  display: flex;
  flex-wrap: wrap;
  justify-content: center;
  gap: 0.1rem 1rem;
  margin: 0;
  padding: 0;
  color: var(--faint);
}

li { display: flex; align-items: center; gap: 0.45rem; margin: 0; }

.line { width: 1.3rem; height: 4px; border-radius: 4px; }
.suspect { height: 8px; background: var(--suspect); }
.jetted { height: 8px; border-radius: 0; background: var(--jetted); }
.backup { background: var(--backup); }
.free { background: var(--free); }
.hose { height: 3px; background: var(--hose); }

.lid { width: 14px; height: 14px; border: 2px solid #8b9bb0; border-radius: 50%; }
.shortlisted { border-color: var(--night); outline: 1.5px solid var(--hose); background: var(--chalk); }

.plot {
  width: 1.3rem;
  height: 14px;
  border: 1px dashed #8379b8;
  background: repeating-linear-gradient(135deg, #3b3960 0 1.5px, transparent 0 5px);
}
