1 port corroded A replace degree=badly
2 stay kinked A replace at="the lower terminal"
3 stbd corroded A replace degree=badly
4 stay stained C
5 port stained C length=2m
