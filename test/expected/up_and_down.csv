sources,order,rpm,hertz,level_db,background_db,whine
head,7.00,318.1,37.1,37.0,-16.4,yes
head,7.00,340.1,39.7,37.0,-15.9,yes
head,7.00,342.9,40.0,27.0,-14.2,yes
head,7.00,360.7,42.1,37.0,-15.6,yes
head,7.00,366.2,42.7,27.0,-15.6,yes
head,7.00,380.2,44.4,37.0,-15.4,yes
head,7.00,388.1,45.3,27.0,-15.2,yes
head,7.00,398.7,46.5,37.0,-15.2,yes
head,7.00,408.8,47.7,27.0,-14.0,yes
head,7.00,416.4,48.6,37.0,-15.0,yes
head,7.00,428.5,50.0,27.0,-14.8,yes
head,7.00,433.4,50.6,37.0,-14.8,yes
head,7.00,448.5,52.3,34.4,-14.6,yes
head,7.00,465.4,54.3,34.4,-13.7,yes
head,7.00,480.7,56.1,37.0,-14.0,yes
head,7.00,482.8,56.3,27.0,-14.0,yes
head,7.00,495.5,57.8,37.0,-13.9,yes
head,7.00,499.5,58.3,27.0,-13.9,yes
head,7.00,509.8,59.5,37.0,-13.8,yes
head,7.00,515.8,60.2,27.0,-13.7,yes
head,7.00,523.7,61.1,37.0,-13.6,yes
head,7.00,531.5,62.0,26.9,-13.6,yes
head,7.00,537.3,62.7,37.0,-13.5,yes
head,7.00,546.8,63.8,27.0,-13.5,yes
head,7.00,550.6,64.2,37.0,-13.4,yes
head,7.00,562.6,65.6,34.4,-13.6,yes
head,7.00,576.1,67.2,34.4,-13.5,yes
head,7.00,588.5,68.7,37.0,-13.4,yes
head,7.00,590.2,68.9,27.0,-13.4,yes
head,7.00,600.6,70.1,37.0,-13.3,yes
head,7.00,604.0,70.5,27.0,-13.3,yes
head,7.00,612.5,71.5,37.0,-13.3,yes
head,7.00,617.5,72.0,27.0,-13.2,yes
head,7.00,624.2,72.8,37.0,-13.2,yes
head,7.00,630.7,73.6,27.0,-13.1,yes
head,7.00,635.6,74.2,37.0,-12.4,yes
head,7.00,643.6,75.1,27.0,-13.0,yes
head,7.00,646.8,75.5,37.0,-13.0,yes
head,7.00,656.3,76.6,27.0,-12.0,yes
head,7.00,657.9,76.7,37.0,-12.9,yes
head,7.00,668.7,78.0,34.4,-12.9,yes
head,7.00,680.1,79.4,34.4,-12.9,yes
head,7.00,689.9,80.5,37.0,-12.8,yes
head,7.00,692.9,80.8,27.0,-12.8,yes
head,7.00,700.3,81.7,37.0,-12.7,yes
head,7.00,707.6,82.6,34.4,-12.7,yes
head,7.00,716.2,83.6,26.9,-12.6,yes
head,7.00,720.5,84.1,37.0,-12.6,yes
head,7.00,729.1,85.1,34.3,-11.1,yes
head,7.00,738.9,86.2,28.9,-12.5,yes
head,7.00,742.5,86.6,34.0,-11.6,yes
head x2,14.00,318.1,74.2,31.0,-15.7,yes
head x2,14.00,340.1,79.4,31.0,-16.1,yes
head x2,14.00,342.9,80.0,20.9,-15.8,yes
head x2,14.00,360.7,84.2,30.9,-15.4,yes
head x2,14.00,366.2,85.5,20.9,-15.5,yes
head x2,14.00,380.2,88.7,31.0,-15.4,yes
head x2,14.00,388.1,90.6,21.0,-15.4,yes
head x2,14.00,398.7,93.0,31.0,-15.3,yes
head x2,14.00,408.8,95.4,20.9,-13.5,yes
head x2,14.00,416.4,97.2,31.0,-14.7,yes
head x2,14.00,428.5,100.0,21.0,-14.6,yes
head x2,14.00,433.4,101.1,31.0,-10.7,yes
head x2,14.00,448.5,104.7,28.4,-13.7,yes
head x2,14.00,465.4,108.6,28.4,-14.1,yes
head x2,14.00,480.7,112.2,31.0,-14.0,yes
head x2,14.00,482.8,112.7,21.1,-13.9,yes
head x2,14.00,495.5,115.6,30.9,-14.3,yes
head x2,14.00,499.5,116.6,21.0,-14.1,yes
head x2,14.00,509.8,119.0,30.9,-14.0,yes
head x2,14.00,515.8,120.4,20.9,-13.9,yes
head x2,14.00,523.7,122.2,31.0,-13.9,yes
head x2,14.00,531.5,124.0,20.9,-13.8,yes
head x2,14.00,537.3,125.4,31.0,-13.7,yes
head x2,14.00,546.8,127.6,21.0,-13.1,yes
head x2,14.00,550.6,128.5,31.0,-13.4,yes
head x2,14.00,562.6,131.3,28.3,-12.7,yes
head x2,14.00,576.1,134.4,28.3,-13.2,yes
head x2,14.00,588.5,137.3,31.0,-13.1,yes
head x2,14.00,590.2,137.7,20.9,-12.9,yes
head x2,14.00,600.6,140.1,31.0,-13.1,yes
head x2,14.00,604.0,140.9,21.0,-13.0,yes
head x2,14.00,612.5,142.9,30.9,-13.3,yes
head x2,14.00,617.5,144.1,20.9,-13.7,yes
head x2,14.00,624.2,145.6,31.0,-13.6,yes
head x2,14.00,630.7,147.2,20.9,-13.2,yes
head x2,14.00,635.6,148.3,31.0,-13.4,yes
head x2,14.00,643.6,150.2,20.9,-12.0,yes
head x2,14.00,646.8,150.9,30.9,-13.5,yes
head x2,14.00,656.3,153.1,21.1,-13.4,yes
head x2,14.00,657.9,153.5,31.0,-13.4,yes
head x2,14.00,668.7,156.0,28.4,-13.3,yes
head x2,14.00,680.1,158.7,28.4,-12.8,yes
head x2,14.00,689.9,161.0,31.0,-13.2,yes
head x2,14.00,692.9,161.7,21.1,-12.8,yes
head x2,14.00,700.3,163.4,31.0,-13.1,yes
head x2,14.00,707.6,165.1,28.3,-13.0,yes
head x2,14.00,716.2,167.1,21.1,-12.4,yes
head x2,14.00,720.5,168.1,31.0,-12.3,yes
head x2,14.00,729.1,170.1,28.3,-11.4,yes
head x2,14.00,738.9,172.4,23.0,-11.0,yes
head x2,14.00,742.5,173.3,28.0,-11.3,yes
