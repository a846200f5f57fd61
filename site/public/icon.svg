<svg xmlns="http://www.w3.org/2000/svg" viewBox="0 0 32 32"><rect width="32" height="32" rx="7" fill="#1d5c57"/><path d="M10 9h10l2 16H8l1-10-4-5z" fill="#fbf6ec"/><path d="M20 11c8-1 8 10 1 10" fill="none" stroke="#fbf6ec" stroke-width="2.5"/><circle cx="15" cy="7" r="2" fill="#e0a458"/></svg>
