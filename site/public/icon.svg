<svg xmlns="http://www.w3.org/2000/svg" viewBox="0 0 32 32"><rect width="32" height="32" rx="7" fill="#0a1013"/><path d="M11 27l5-15 5 15M9 7q-4 5 0 10M23 7q4 5 0 10" fill="none" stroke="#35c2b0" stroke-width="2.5" stroke-linecap="round"/><circle cx="16" cy="11" r="3" fill="#ffd666"/></svg>
