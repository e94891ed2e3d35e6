# One summer in a small town. Paste this into the console.
season 2027-07-01 2027-10-01

# A crate of each material: units, kilograms, liters.
material piles 4 900 700
material lumber 50 1000 2000
material tin 20 300 400
material screws 1000 10 10
material drywall 30 800 500
stock lumber 60
stock screws 1500

project clinic 9
stage clinic footings 10 piles=8
stage clinic frame 25 lumber=150 screws=500
stage clinic roof 10 tin=60 screws=500
stage clinic lining 15 drywall=90
weathertight clinic roof

project house 5
stage house footings 7 piles=4
stage house frame 20 lumber=100 screws=200
stage house roof 8 tin=40 screws=300

project workshop 2
stage workshop frame 6 lumber=50
stage workshop roof 3 tin=20 screws=500

assign workshop screws 500

sailing aivik 2027-07-20 10000 16000
