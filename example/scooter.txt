# A folding scooter. Read it after company.txt.

path controller-bay battery-bay 180mm
path battery-bay    rear-axle   390mm slack 30mm  # suspension travel
path rear-axle      fender      210mm
path controller-bay neck        240mm
path neck           stem-top    820mm slack 90mm  # the folding joint, and steering
path stem-top       headlight   110mm
path stem-top       dash         60mm
path dash           left-grip   230mm
path dash           right-grip  230mm

signal BAT+     红
signal BAT-     黑
signal 12V      橙
signal GND      黑白
signal LIGHTS   黄
signal STOP     棕
signal DATA     绿
signal THROTTLE 蓝
signal BRAKE    紫

connector CTRL-PWR at controller-bay housing XT60-F
  pin 1 BAT+
  pin 2 BAT-
connector CTRL-IO at controller-bay housing JWPF-8
  pin 1 12V
  pin 2 GND
  pin 3 LIGHTS
  pin 4 STOP optional
  pin 5 DATA optional
  pin 6 THROTTLE
  pin 7 BRAKE
  pin 8
connector BATTERY at battery-bay housing XT60-M
  pin 1 BAT+
  pin 2 BAT-
connector EXTENDER at neck housing XT60-M
  pin 1 BAT+
  pin 2 BAT-
connector DISPLAY at dash housing M8-3
  pin 1 12V
  pin 2 GND
  pin 3 DATA
connector THROTTLE at right-grip housing SM-3P
  pin 1 12V
  pin 2 GND
  pin 3 THROTTLE
connector LEVER at left-grip housing SM-2P
  pin 1 BRAKE
  pin 2 GND
connector HEAD at headlight housing SM-2P
  pin 1 LIGHTS
  pin 2 GND
connector TAIL at fender housing SM-3P
  pin 1 LIGHTS
  pin 2 GND
  pin 3 STOP

equipment controller-350W
  draws 14A CTRL-PWR.1 CTRL-PWR.2
  supplies CTRL-IO.1 CTRL-IO.2 CTRL-IO.3 CTRL-IO.4
  draws 0A CTRL-IO.5 CTRL-IO.6 CTRL-IO.7
equipment controller-800W
  draws 25A CTRL-PWR.1 CTRL-PWR.2
  supplies CTRL-IO.1 CTRL-IO.2 CTRL-IO.3 CTRL-IO.4
  draws 0A CTRL-IO.5 CTRL-IO.6 CTRL-IO.7
equipment battery-10Ah
  supplies BATTERY.1 BATTERY.2
equipment battery-15Ah
  supplies BATTERY.1 BATTERY.2
  draws 0A BATTERY.1 BATTERY.2  # a blocking diode stops the range extender from charging it
equipment range-extender
  supplies EXTENDER.1 EXTENDER.2
  draws 0A EXTENDER.1 EXTENDER.2  # it has a blocking diode too
equipment lcd
  draws 0.05A DISPLAY.1 DISPLAY.2
  draws 0A DISPLAY.3
equipment color-display
  draws 0.3A DISPLAY.1 DISPLAY.2
  draws 0A DISPLAY.3
equipment controls
  draws 0.02A THROTTLE.1 THROTTLE.2
  draws 0A THROTTLE.3 LEVER.1 LEVER.2
equipment led-lamp
  draws 0.25A HEAD.1 HEAD.2
equipment trail-lamp
  draws 2.5A HEAD.1 HEAD.2
equipment tail-light
  draws 0.05A TAIL.1
  draws 0.2A TAIL.2
  draws 0.15A TAIL.3

standard controls
model 轻风      controller-350W battery-10Ah led-lamp
model 城市      controller-350W battery-10Ah lcd led-lamp tail-light
model 城市Plus  controller-350W battery-15Ah color-display led-lamp tail-light
model 夜行      controller-350W battery-15Ah lcd trail-lamp tail-light
model 远航      controller-800W battery-15Ah range-extender color-display trail-lamp tail-light
