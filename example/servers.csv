server,size
web,xlarge
cache,xlarge
reports,xlarge
search,medium
new,large
