name,flow_l_min,pipe_m,cylinder_m,width_mm,max_depth_m,piston_mm,rod_kg_per_m,lever_ratio,efficiency_percent,max_effort_n,min_ph,max_chloride_mg_l
Lever with PVC pipe,16,2.85,0.7,90,45,50,0.6,4,80,250,,
Lever with galvanised pipe,15,3,0.4,85,50,63.5,0.9,8,80,250,6.5,200
Deep lever with stainless pipe,12,3,0.4,85,80,50,0.9,8,80,250,5,500
Direct action,18,3,0.4,60,15,40,0.1,1,90,200,,
