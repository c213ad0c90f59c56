sources,order,rpm,hertz,level_db,background_db,whine
engine,3.00,333.7,16.7,43.0,-21.1,yes
engine,3.00,349.5,17.5,43.0,-20.9,yes
engine,3.00,364.7,18.2,43.0,-20.9,yes
engine,3.00,379.2,19.0,43.0,-21.0,yes
engine,3.00,393.2,19.7,43.0,-20.8,yes
engine,3.00,406.7,20.3,43.0,-20.6,yes
engine,3.00,419.8,21.0,43.0,-20.5,yes
engine,3.00,432.5,21.6,43.0,-20.4,yes
engine,3.00,444.8,22.2,43.0,-18.4,yes
engine,3.00,456.8,22.8,43.0,-19.2,yes
engine,3.00,468.5,23.4,43.0,-18.5,yes
engine,3.00,479.9,24.0,43.0,-18.8,yes
engine,3.00,491.0,24.5,43.0,-18.7,yes
engine,3.00,501.9,25.1,43.0,-18.6,yes
engine,3.00,512.5,25.6,43.0,-18.5,yes
engine,3.00,523.0,26.1,43.0,-18.4,yes
engine,3.00,533.2,26.7,43.0,-18.3,yes
engine,3.00,543.2,27.2,43.0,-17.1,yes
engine,3.00,553.1,27.7,43.0,-17.0,yes
engine,3.00,562.8,28.1,43.0,-17.0,yes
engine,3.00,572.3,28.6,43.0,-16.9,yes
engine,3.00,581.6,29.1,43.0,-16.8,yes
engine,3.00,590.9,29.5,43.0,-16.7,yes
engine,3.00,599.9,30.0,43.0,-16.7,yes
engine,3.00,608.9,30.4,43.0,-16.6,yes
engine,3.00,617.7,30.9,43.0,-16.3,yes
engine,3.00,626.4,31.3,43.0,-16.5,yes
engine,3.00,634.9,31.7,43.0,-16.4,yes
engine,3.00,643.4,32.2,43.0,-16.4,yes
engine,3.00,651.7,32.6,43.0,-16.3,yes
engine,3.00,659.9,33.0,43.0,-16.3,yes
engine,3.00,668.1,33.4,43.0,-16.2,yes
engine,3.00,676.1,33.8,43.0,-16.5,yes
engine,3.00,684.1,34.2,43.0,-16.5,yes
engine,3.00,691.9,34.6,43.0,-16.8,yes
engine,3.00,699.7,35.0,43.0,-16.9,yes
engine,3.00,707.3,35.4,43.0,-16.9,yes
engine,3.00,714.9,35.7,43.0,-16.8,yes
engine,3.00,722.5,36.1,43.0,-16.8,yes
engine,3.00,729.9,36.5,43.0,-16.7,yes
engine x2,6.00,333.7,33.4,35.0,-20.3,yes
engine x2,6.00,349.5,35.0,35.1,-19.9,yes
engine x2,6.00,364.7,36.5,35.0,-19.7,yes
engine x2,6.00,379.2,37.9,35.0,-19.6,yes
engine x2,6.00,393.2,39.3,35.0,-19.9,yes
engine x2,6.00,406.7,40.7,35.1,-18.6,yes
engine x2,6.00,419.8,42.0,35.1,-19.6,yes
engine x2,6.00,432.5,43.2,35.1,-19.5,yes
engine x2,6.00,444.8,44.5,35.0,-18.9,yes
engine x2,6.00,456.8,45.7,35.0,-18.7,yes
engine x2,6.00,468.5,46.8,35.1,-18.6,yes
engine x2,6.00,479.9,48.0,35.1,-18.5,yes
engine x2,6.00,491.0,49.1,35.1,-17.9,yes
engine x2,6.00,501.9,50.2,35.1,-19.0,yes
engine x2,6.00,512.5,51.3,35.1,-19.5,yes
engine x2,6.00,523.0,52.3,35.0,-19.4,yes
engine x2,6.00,533.2,53.3,35.0,-18.7,yes
engine x2,6.00,543.2,54.3,35.1,-18.1,yes
engine x2,6.00,553.1,55.3,35.1,-19.2,yes
engine x2,6.00,562.8,56.3,35.0,-18.3,yes
engine x2,6.00,572.3,57.2,35.0,-18.1,yes
engine x2,6.00,581.6,58.2,35.0,-19.0,yes
engine x2,6.00,590.9,59.1,35.1,-18.3,yes
engine x2,6.00,599.9,60.0,35.1,-18.1,yes
engine x2,6.00,608.9,60.9,35.1,-17.4,yes
engine x2,6.00,617.7,61.8,35.1,-17.2,yes
engine x2,6.00,626.4,62.6,35.1,-17.1,yes
engine x2,6.00,634.9,63.5,35.0,-17.0,yes
engine x2,6.00,643.4,64.3,35.1,-17.0,yes
engine x2,6.00,651.7,65.2,35.1,-16.9,yes
engine x2,6.00,659.9,66.0,35.1,-16.9,yes
engine x2,6.00,668.1,66.8,35.1,-16.8,yes
engine x2,6.00,676.1,67.6,35.1,-16.8,yes
engine x2,6.00,684.1,68.4,35.1,-16.7,yes
engine x2,6.00,691.9,69.2,35.0,-16.7,yes
engine x2,6.00,699.7,70.0,35.0,-17.2,yes
engine x2,6.00,707.3,70.7,35.1,-17.1,yes
engine x2,6.00,714.9,71.5,35.1,-17.1,yes
engine x2,6.00,722.5,72.2,35.1,-17.1,yes
engine x2,6.00,729.9,73.0,35.0,-17.0,yes
range,9.37,333.7,52.1,17.0,-21.5,yes
range,9.37,349.5,54.6,17.0,-20.6,yes
range,9.37,364.7,56.9,17.0,-21.2,yes
range,9.37,379.2,59.2,17.0,-20.4,yes
range,9.37,393.2,61.4,17.0,-20.5,yes
range,9.37,406.7,63.5,17.0,-19.5,yes
range,9.37,419.8,65.5,17.0,-19.4,yes
range,9.37,432.5,67.5,16.9,-19.2,yes
range,9.37,444.8,69.4,17.0,-20.5,yes
range,9.37,456.8,71.3,17.1,-19.6,yes
range,9.37,468.5,73.1,17.0,-19.1,yes
range,9.37,479.9,74.9,17.0,-19.3,yes
range,9.37,491.0,76.6,16.9,-19.8,yes
range,9.37,501.9,78.3,17.0,-20.6,yes
range,9.37,512.5,80.0,17.0,-20.3,yes
range,9.37,523.0,81.6,17.1,-20.0,yes
range,9.37,533.2,83.2,17.1,-19.6,yes
range,9.37,543.2,84.8,17.1,-19.5,yes
range,9.37,553.1,86.3,17.0,-19.4,yes
range,9.37,562.8,87.8,17.1,-19.4,yes
range,9.37,572.3,89.3,17.1,-19.3,yes
range,9.37,581.6,90.8,17.1,-19.3,yes
range,9.37,590.9,92.2,17.1,-19.2,yes
range,9.37,599.9,93.7,17.1,-18.3,yes
range,9.37,608.9,95.0,17.0,-18.3,yes
range,9.37,617.7,96.4,17.0,-18.2,yes
range,9.37,626.4,97.8,16.9,-18.2,yes
range,9.37,634.9,99.1,16.9,-18.1,yes
range,9.37,643.4,100.4,16.9,-18.0,yes
range,9.37,651.7,101.7,17.0,-18.0,yes
range,9.37,659.9,103.0,17.0,-18.0,yes
range,9.37,668.1,104.3,17.1,-18.1,yes
range,9.37,676.1,105.5,17.0,-17.9,yes
range,9.37,684.1,106.8,17.1,-16.6,yes
range,9.37,691.9,108.0,17.0,-17.8,yes
range,9.37,699.7,109.2,17.0,-17.6,yes
range,9.37,707.3,110.4,17.0,-17.7,yes
range,9.37,714.9,111.6,17.1,-17.7,yes
range,9.37,722.5,112.8,17.1,-17.6,yes
range,9.37,729.9,113.9,17.0,-17.6,yes
pump,12.00,333.7,66.7,32.6,-19.8,yes
pump,12.00,349.5,69.9,32.5,-21.0,yes
pump,12.00,364.7,72.9,32.6,-20.0,yes
pump,12.00,379.2,75.8,32.6,-20.5,yes
pump,12.00,393.2,78.6,32.5,-19.8,yes
pump,12.00,406.7,81.3,32.5,-20.6,yes
pump,12.00,419.8,84.0,32.5,-20.1,yes
pump,12.00,432.5,86.5,32.6,-20.0,yes
pump,12.00,444.8,89.0,32.6,-19.9,yes
pump,12.00,456.8,91.4,32.5,-19.0,yes
pump,12.00,468.5,93.7,32.6,-18.9,yes
pump,12.00,479.9,96.0,32.6,-18.8,yes
pump,12.00,491.0,98.2,32.6,-18.7,yes
pump,12.00,501.9,100.4,32.5,-17.5,yes
pump,12.00,512.5,102.5,32.5,-18.0,yes
pump,12.00,523.0,104.6,32.6,-18.6,yes
pump,12.00,533.2,106.6,32.6,-18.4,yes
pump,12.00,543.2,108.6,32.6,-18.3,yes
pump,12.00,553.1,110.6,32.5,-18.3,yes
pump,12.00,562.8,112.6,32.5,-18.2,yes
pump,12.00,572.3,114.5,32.6,-18.1,yes
pump,12.00,581.6,116.3,32.6,-18.6,yes
pump,12.00,590.9,118.2,32.5,-17.2,yes
pump,12.00,599.9,120.0,32.5,-18.9,yes
pump,12.00,608.9,121.8,32.5,-18.8,yes
pump,12.00,617.7,123.5,32.6,-18.5,yes
pump,12.00,626.4,125.3,32.6,-18.2,yes
pump,12.00,634.9,127.0,32.5,-18.3,yes
pump,12.00,643.4,128.7,32.5,-18.3,yes
pump,12.00,651.7,130.3,32.6,-17.5,yes
pump,12.00,659.9,132.0,32.6,-17.2,yes
pump,12.00,668.1,133.6,32.6,-17.1,yes
pump,12.00,676.1,135.2,32.6,-17.1,yes
pump,12.00,684.1,136.8,32.6,-17.0,yes
pump,12.00,691.9,138.4,32.6,-17.0,yes
pump,12.00,699.7,139.9,32.6,-16.9,yes
pump,12.00,707.3,141.5,32.6,-16.9,yes
pump,12.00,714.9,143.0,32.6,-17.9,yes
pump,12.00,722.5,144.5,32.6,-18.0,yes
pump,12.00,729.9,146.0,32.5,-17.8,yes
head + pump x2,24.00,333.7,133.5,29.0,-20.1,yes
head + pump x2,24.00,349.5,139.8,29.0,-19.9,yes
head + pump x2,24.00,364.7,145.9,29.0,-20.9,yes
head + pump x2,24.00,379.2,151.7,29.1,-20.7,yes
head + pump x2,24.00,393.2,157.3,29.0,-20.2,yes
head + pump x2,24.00,406.7,162.7,29.0,-20.0,yes
head + pump x2,24.00,419.8,167.9,29.0,-19.7,yes
head + pump x2,24.00,432.5,173.0,29.0,-19.5,yes
head + pump x2,24.00,444.8,177.9,29.0,-19.4,yes
head + pump x2,24.00,456.8,182.7,29.0,-19.2,yes
head + pump x2,24.00,468.5,187.4,29.0,-18.9,yes
head + pump x2,24.00,479.9,191.9,29.0,-18.5,yes
head + pump x2,24.00,491.0,196.4,29.0,-18.4,yes
head + pump x2,24.00,501.9,200.8,29.0,-18.3,yes
head + pump x2,24.00,512.5,205.0,29.1,-19.0,yes
head + pump x2,24.00,523.0,209.2,29.0,-19.0,yes
head + pump x2,24.00,533.2,213.3,29.0,-18.9,yes
head + pump x2,24.00,543.2,217.3,29.0,-17.8,yes
head + pump x2,24.00,553.1,221.2,29.0,-17.4,yes
head + pump x2,24.00,562.8,225.1,29.0,-18.7,yes
head + pump x2,24.00,572.3,228.9,29.1,-18.7,yes
head + pump x2,24.00,581.6,232.7,29.0,-17.9,yes
head + pump x2,24.00,590.9,236.3,29.0,-17.7,yes
head + pump x2,24.00,599.9,240.0,29.0,-16.8,yes
head + pump x2,24.00,608.9,243.5,29.0,-17.7,yes
head + pump x2,24.00,617.7,247.1,29.0,-18.0,yes
head + pump x2,24.00,626.4,250.5,29.1,-17.9,yes
head + pump x2,24.00,634.9,254.0,29.0,-17.9,yes
head + pump x2,24.00,643.4,257.3,29.0,-17.8,yes
head + pump x2,24.00,651.7,260.7,29.0,-17.8,yes
head + pump x2,24.00,659.9,264.0,29.0,-18.0,yes
head + pump x2,24.00,668.1,267.2,29.0,-18.2,yes
head + pump x2,24.00,676.1,270.4,29.0,-16.6,yes
head + pump x2,24.00,684.1,273.6,29.0,-18.2,yes
head + pump x2,24.00,691.9,276.8,29.0,-18.2,yes
head + pump x2,24.00,699.7,279.9,29.0,-17.6,yes
head + pump x2,24.00,707.3,282.9,29.0,-17.5,yes
head + pump x2,24.00,714.9,286.0,29.0,-17.5,yes
head + pump x2,24.00,722.5,289.0,29.0,-16.8,yes
head + pump x2,24.00,729.9,292.0,29.0,-16.3,yes
