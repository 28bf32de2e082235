.each-way { margin: 0; color: var(--suspect); font-size: 0.85rem; font-weight: 600; line-height: 1.15; }
