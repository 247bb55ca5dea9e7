<svg xmlns="http://www.w3.org/2000/svg" viewBox="0 0 32 32"><rect x="2" y="2" width="28" height="28" rx="2" fill="#17302c" stroke="#e6bd5a" stroke-width="4"/><ellipse cx="13" cy="16" rx="6" ry="8" fill="#f3cba8"/><path d="M15 17h11" stroke="#f3cba8" stroke-width="3" stroke-linecap="round"/><circle cx="14" cy="13" r="1.3" fill="#33211a"/></svg>
