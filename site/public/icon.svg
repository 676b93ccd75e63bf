<svg xmlns="http://www.w3.org/2000/svg" viewBox="0 0 32 32"><rect width="32" height="32" rx="7" fill="#0a0d22"/><circle cx="16" cy="16" r="9" fill="#ed8d20"/></svg>
