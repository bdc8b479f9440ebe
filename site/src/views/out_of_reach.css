.alert { margin-block: 0.25rem; padding: 0.35rem 0.6rem; font-size: 0.875rem; line-height: 1.25 }
