sources,order,rpm,hertz,level_db,background_db,whine
range,9.54,333.7,53.0,17.0,-21.6,yes
range,9.54,349.5,55.6,17.0,-21.1,yes
range,9.54,364.7,58.0,17.0,-21.5,yes
range,9.54,379.2,60.3,17.0,-20.1,yes
range,9.54,393.2,62.5,17.0,-19.8,yes
range,9.54,406.7,64.6,17.0,-19.6,yes
range,9.54,419.8,66.7,17.0,-19.5,yes
range,9.54,432.5,68.7,17.0,-20.2,yes
range,9.54,444.8,70.7,17.1,-20.0,yes
range,9.54,456.8,72.6,17.0,-19.9,yes
range,9.54,468.5,74.5,17.0,-19.8,yes
range,9.54,479.9,76.3,17.0,-19.7,yes
range,9.54,491.0,78.0,17.0,-19.8,yes
range,9.54,501.9,79.8,16.9,-20.4,yes
range,9.54,512.5,81.5,16.9,-16.3,yes
range,9.54,523.0,83.1,16.4,-0.1,yes
range,9.54,533.2,84.8,16.9,-8.2,yes
range,9.54,543.2,86.3,17.0,-19.0,yes
range,9.54,553.1,87.9,17.0,-18.6,yes
range,9.54,562.8,89.5,17.0,-18.5,yes
range,9.54,572.3,91.0,17.1,-18.4,yes
range,9.54,581.6,92.5,17.1,-17.8,yes
range,9.54,590.9,93.9,17.0,-17.8,yes
range,9.54,599.9,95.3,17.0,-17.7,yes
range,9.54,608.9,96.8,17.0,-17.6,yes
range,9.54,617.7,98.2,17.0,-17.6,yes
range,9.54,626.4,99.6,17.0,-17.5,yes
range,9.54,634.9,100.9,17.1,-18.2,yes
range,9.54,643.4,102.3,17.1,-18.1,yes
range,9.54,651.7,103.6,17.0,-18.1,yes
range,9.54,659.9,104.9,17.0,-18.0,yes
range,9.54,668.1,106.2,17.0,-17.6,yes
range,9.54,676.1,107.5,17.0,-17.6,yes
range,9.54,684.1,108.7,17.1,-17.5,yes
range,9.54,691.9,110.0,17.0,-17.5,yes
range,9.54,699.7,111.2,17.0,-17.2,yes
range,9.54,707.3,112.4,17.0,-17.1,yes
range,9.54,714.9,113.6,17.0,-17.3,yes
range,9.54,722.5,114.8,16.9,-17.4,yes
range,9.54,729.9,116.0,17.0,-17.4,yes
head,23.00,333.7,127.7,-22.5,-20.6,no
head,23.00,349.5,133.7,-25.3,-19.2,no
head,23.00,364.7,139.6,-23.9,-20.2,no
head,23.00,379.2,145.4,-20.4,-20.3,no
head,23.00,393.2,151.1,-21.7,-19.5,no
head,23.00,406.7,155.0,-18.5,-19.2,no
head,23.00,419.8,160.9,-19.4,-19.2,no
head,23.00,432.5,165.8,-17.8,-19.2,no
head,23.00,444.8,170.6,-18.3,-19.1,no
head,23.00,456.8,175.1,-20.5,-18.7,no
head,23.00,468.5,178.9,-17.6,-18.6,no
head,23.00,479.9,184.5,-16.3,-18.6,no
head,23.00,491.0,188.0,-17.0,-18.9,no
head,23.00,501.9,191.7,-18.5,-19.0,no
head,23.00,512.5,196.3,12.2,4.4,no
head,23.00,523.0,200.0,35.5,23.5,yes
head,23.00,533.2,203.4,33.0,15.3,yes
head,23.00,543.2,206.5,5.8,-14.8,yes
head,23.00,553.1,211.6,-18.8,-14.8,no
head,23.00,562.8,215.4,-20.3,-17.8,no
head,23.00,572.3,219.0,-22.9,-17.8,no
head,23.00,581.6,224.5,-19.3,-17.8,no
head,23.00,590.9,226.4,-18.5,-17.8,no
head,23.00,599.9,230.0,-19.0,-18.3,no
head,23.00,608.9,232.3,-26.6,-18.2,no
head,23.00,617.7,236.4,-18.6,-17.9,no
head,23.00,626.4,239.0,-19.2,-17.8,no
head,23.00,634.9,242.3,-15.3,-17.7,no
head,23.00,643.4,246.7,-16.7,-17.5,no
head,23.00,651.7,249.7,-19.7,-17.5,no
head,23.00,659.9,252.8,-17.3,-17.4,no
head,23.00,668.1,256.0,-18.3,-17.4,no
head,23.00,676.1,259.0,-15.1,-17.8,no
head,23.00,684.1,262.5,-17.1,-17.8,no
head,23.00,691.9,265.4,-14.8,-17.7,no
head,23.00,699.7,268.0,-16.7,-17.7,no
head,23.00,707.3,271.6,-17.8,-17.9,no
head,23.00,714.9,273.5,-17.0,-17.8,no
head,23.00,722.5,277.3,-15.8,-17.9,no
head,23.00,729.9,279.4,-14.2,-17.2,no
