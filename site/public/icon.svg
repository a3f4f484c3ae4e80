<svg xmlns="http://www.w3.org/2000/svg" viewBox="0 0 32 32"><rect width="32" height="32" rx="7" fill="#27406b"/><g fill="#fff"><circle cx="16" cy="10" r="3"/><circle cx="9" cy="22" r="3"/><circle cx="23" cy="22" r="3"/></g></svg>
