gauge 0.35mm2 3A
gauge 0.75mm2 8A
slack pin 25mm
slack splice 10mm

path deck neck 300mm
path neck handlebar 700mm slack 60mm  # the stem folds
path deck tail 450mm

signal 12V red
signal GND black

connector POWER at deck housing XT30
  pin 1 12V
  pin 2 GND
connector HEAD at handlebar housing SM-3P
  pin 1 12V
  pin 2 GND
  pin 3
connector TAIL at tail housing SM-2P
  pin 1 12V
  pin 2 GND

equipment battery
  supplies POWER.1 POWER.2
equipment led
  draws 0.4A HEAD.1 HEAD.2
equipment halogen
  draws 2.9A HEAD.1 HEAD.2
equipment tail-light
  draws 0.2A TAIL.1 TAIL.2

standard battery
model City led
model Retro halogen
model Tour halogen tail-light
