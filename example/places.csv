town,region
London,
New York,NY
Oakland,CA
San Francisco,CA
Seattle,WA
York,
Zürich,
