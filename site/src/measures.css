header { display: flex; align-items: baseline; justify-content: space-between; }
