.month-day { display: grid; grid-template-columns: minmax(0, 1fr) 4.5rem }
