import ../rules/cities { City }

// A city's name, after a dot of its color.
pub view CityName(city: City) {
  <span class="city-name" style.--hue={city.hue}>{city.title}</span>
}
