# The company's wire, and the slack for each end of a wire.
gauge 0.35mm2 3A
gauge 0.75mm2 8A
slack pin 25mm
slack splice 10mm

# The frame, and what's on it.
path deck handlebar 1000mm slack 60mm
signal 12V red
signal GND black
connector POWER at deck housing XT30
  pin 1 12V
  pin 2 GND
connector HEAD at handlebar housing SM-2P
  pin 1 12V
  pin 2 GND

# The equipment, and the models that have it.
equipment battery
  supplies POWER.1 POWER.2
equipment led
  draws 0.4A HEAD.1 HEAD.2
equipment halogen
  draws 2.9A HEAD.1 HEAD.2
model City battery led
model Retro battery halogen
