<svg xmlns="http://www.w3.org/2000/svg" viewBox="0 0 32 32"><rect x="2" y="6" width="28" height="20" rx="3" fill="#1f3f77"/><path d="m5 10 11 8 11-8" fill="none" stroke="#fff" stroke-width="2"/><circle cx="25" cy="23" r="6" fill="#c2362b" stroke="#fff" stroke-width="2"/></svg>
