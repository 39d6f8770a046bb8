footer { flex-wrap: nowrap; align-items: center; justify-content: space-between }
