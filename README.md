# Kitchen Garden Through the Years

A full-screen terminal program for laying out vegetable patches by date.
