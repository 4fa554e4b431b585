legend span { font-weight: 400; }
