# Six layers, from the top of the board to the bottom.
fabricator min_width_um=75 min_gap_um=100
regions cpu rf

dielectric thickness_um=20 er=3.5  # solder mask
signal TOP copper_um=35 target_ohm=50 region=rf
dielectric thickness_um=100 er=4.1
plane GND1 copper_um=17.5
dielectric thickness_um=200 er=4.4
signal IN1 copper_um=17.5 target_ohm=50 region=cpu
dielectric thickness_um=300 er=4.2
plane PWR copper_um=17.5 split=cpu
dielectric thickness_um=700 er=4.4
plane GND2 copper_um=17.5
dielectric thickness_um=100 er=4.1
signal BOTTOM copper_um=35 target_ohm=55 region=cpu

class ddr target_ohm=40 layers=IN1,TOP regions=cpu,rf
class usb target_ohm=90 gap_um=150 layers=TOP,IN1,BOTTOM  # a pair, in each layer's own region
end
