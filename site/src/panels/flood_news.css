.flood { grid-column: 1 / -1; padding: 6px 10px; border-radius: 8px; background: #1d5f78; color: #fff }
.flood span { display: block }
