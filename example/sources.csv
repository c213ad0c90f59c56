source,shaft,per_turn,harmonics
engine,input,3/2,8
pump,input,8.2,
