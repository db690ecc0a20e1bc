0:00 join slow 600
0:00 join fast 10
0:00 submit fort 1-4
0:01 revise fort
