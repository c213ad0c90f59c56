mesh,driver,driver_teeth,driven,driven_teeth
head,input,23,counter,41
third,counter,29,main,34
range,main,24,pinion,53
