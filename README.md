# reserves

An allocator that serves a time-critical thread from private stocks, while a helper thread forecasts demand, refills them and does the slow work of freeing.
