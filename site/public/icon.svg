<svg xmlns="http://www.w3.org/2000/svg" viewBox="0 0 32 32"><rect width="32" height="32" rx="7" fill="#2f2a26"/><path d="M16 4c3 4 4.5 6 4.5 8a4.5 4.5 0 0 1-9 0c0-2 1.5-4 4.5-8zM7 20h18v6H7z" fill="#f0ab2f"/><path d="M6 15v11.5h20V18" fill="none" stroke="#f7f1e6" stroke-width="2.5"/></svg>
